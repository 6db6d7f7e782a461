{"seed":1,"temperament":"choosy","season":5,"ring":{"ponds":[[],[{"id":16,"routine":["whistle","bob","bob","bob","splash","whistle","splash"]},{"id":18,"routine":["whistle","splash","whistle","bob","splash","whistle","splash"]},{"id":19,"routine":["whistle","bob","bob","bob","whistle","whistle","splash"]}],[{"id":6,"routine":["bob","whistle","bob","splash","splash","whistle","splash"]},{"id":7,"routine":["whistle","bob","bob","bob","splash","whistle","splash"]},{"id":8,"routine":["bob","whistle","bob","splash","whistle","whistle"]},{"id":15,"routine":["bob","whistle","bob","splash","whistle","splash"]}],[{"id":3,"routine":["bob","whistle","bob","whistle","whistle","splash"]},{"id":14,"routine":["bob","whistle","bob","splash","whistle","splash"]},{"id":21,"routine":["bob","whistle","bob","splash","splash","whistle","splash"]},{"id":22,"routine":["whistle","bob","whistle","bob","splash","whistle","splash"]},{"id":28,"routine":["bob","whistle","bob","splash","whistle","splash"]}],[{"id":9,"routine":["bob","whistle","bob","splash","whistle","splash"]},{"id":10,"routine":["bob","whistle","bob","whistle","whistle","splash"]},{"id":13,"routine":["bob","whistle","bob","whistle","whistle","whistle","splash","splash"]},{"id":29,"routine":["bob","whistle","bob","whistle","whistle","splash"]}],[{"id":23,"routine":["bob","whistle","bob","whistle","whistle","whistle","splash","splash"]},{"id":25,"routine":["splash","bob","whistle","bob","whistle","whistle","whistle","splash"]},{"id":27,"routine":["bob","bob","whistle","whistle","splash","splash"]}],[]]},"notebook":[{"season":1,"from":"home","to":"home","pair":{"first":{"id":0,"routine":["bob","whistle","bob","splash","whistle","splash"]},"second":{"id":1,"routine":["whistle","bob","whistle","bob","splash","whistle","splash"]}},"ducklings":[{"id":4,"routine":["whistle","bob","whistle","bob","splash","whistle","splash"]},{"id":5,"routine":["bob","whistle","bob","splash","whistle","splash"]},{"id":6,"routine":["bob","whistle","bob","splash","splash","whistle","splash"]},{"id":7,"routine":["whistle","bob","bob","bob","splash","whistle","splash"]},{"id":8,"routine":["bob","whistle","bob","splash","whistle","whistle"]}]},{"season":1,"from":"home","to":"willow_pool","pair":{"first":{"id":3,"routine":["bob","whistle","bob","whistle","whistle","splash"]},"second":{"id":7,"routine":["whistle","bob","bob","bob","splash","whistle","splash"]}},"ducklings":[]},{"season":2,"from":"home","to":"home","pair":{"first":{"id":3,"routine":["bob","whistle","bob","whistle","whistle","splash"]},"second":{"id":0,"routine":["bob","whistle","bob","splash","whistle","splash"]}},"ducklings":[{"id":9,"routine":["bob","whistle","bob","splash","whistle","splash"]},{"id":10,"routine":["bob","whistle","bob","whistle","whistle","splash"]},{"id":11,"routine":["bob","whistle","bob","whistle","whistle","whistle"]},{"id":12,"routine":["bob","whistle","splash","splash","whistle","splash"]},{"id":13,"routine":["bob","whistle","bob","whistle","whistle","whistle","splash","splash"]}]},{"season":2,"from":"alder_tarn","to":"home","pair":{"first":{"id":9,"routine":["bob","whistle","bob","splash","whistle","splash"]},"second":{"id":0,"routine":["bob","whistle","bob","splash","whistle","splash"]}},"ducklings":[{"id":14,"routine":["bob","whistle","bob","splash","whistle","splash"]}]},{"season":2,"from":"home","to":"willow_pool","pair":{"first":{"id":2,"routine":["bob","whistle","bob","splash","whistle","splash"]},"second":{"id":8,"routine":["bob","whistle","bob","splash","whistle","whistle"]}},"ducklings":[{"id":15,"routine":["bob","whistle","bob","splash","whistle","splash"]}]},{"season":3,"from":"willow_pool","to":"willow_pool","pair":{"first":{"id":7,"routine":["whistle","bob","bob","bob","splash","whistle","splash"]},"second":{"id":15,"routine":["bob","whistle","bob","splash","whistle","splash"]}},"ducklings":[{"id":16,"routine":["whistle","bob","bob","bob","splash","whistle","splash"]},{"id":17,"routine":["whistle","bob","whistle","bob","splash","whistle","splash"]},{"id":18,"routine":["whistle","splash","whistle","bob","splash","whistle","splash"]},{"id":19,"routine":["whistle","bob","bob","bob","whistle","whistle","splash"]},{"id":20,"routine":["splash","whistle","bob","splash","whistle","splash"]}]},{"season":3,"from":"willow_pool","to":"reed_marsh","pair":{"first":{"id":8,"routine":["bob","whistle","bob","splash","whistle","whistle"]},"second":{"id":16,"routine":["whistle","bob","bob","bob","splash","whistle","splash"]}},"ducklings":[]},{"season":3,"from":"willow_pool","to":"home","pair":{"first":{"id":6,"routine":["bob","whistle","bob","splash","splash","whistle","splash"]},"second":{"id":2,"routine":["bob","whistle","bob","splash","whistle","splash"]}},"ducklings":[{"id":21,"routine":["bob","whistle","bob","splash","splash","whistle","splash"]}]},{"season":3,"from":"alder_tarn","to":"home","pair":{"first":{"id":9,"routine":["bob","whistle","bob","splash","whistle","splash"]},"second":{"id":1,"routine":["whistle","bob","whistle","bob","splash","whistle","splash"]}},"ducklings":[{"id":22,"routine":["whistle","bob","whistle","bob","splash","whistle","splash"]}]},{"season":4,"from":"alder_tarn","to":"alder_tarn","pair":{"first":{"id":13,"routine":["bob","whistle","bob","whistle","whistle","whistle","splash","splash"]},"second":{"id":10,"routine":["bob","whistle","bob","whistle","whistle","splash"]}},"ducklings":[{"id":23,"routine":["bob","whistle","bob","whistle","whistle","whistle","splash","splash"]},{"id":24,"routine":["bob","whistle","bob","whistle","whistle","splash"]},{"id":25,"routine":["splash","bob","whistle","bob","whistle","whistle","whistle","splash"]},{"id":26,"routine":["bob","bob","whistle","bob","whistle","whistle","splash"]},{"id":27,"routine":["bob","bob","whistle","whistle","splash","splash"]}]},{"season":4,"from":"willow_pool","to":"home","pair":{"first":{"id":15,"routine":["bob","whistle","bob","splash","whistle","splash"]},"second":{"id":2,"routine":["bob","whistle","bob","splash","whistle","splash"]}},"ducklings":[{"id":28,"routine":["bob","whistle","bob","splash","whistle","splash"]}]},{"season":4,"from":"lily_mere","to":"alder_tarn","pair":{"first":{"id":27,"routine":["bob","bob","whistle","whistle","splash","splash"]},"second":{"id":9,"routine":["bob","whistle","bob","splash","whistle","splash"]}},"ducklings":[]},{"season":4,"from":"home","to":"alder_tarn","pair":{"first":{"id":3,"routine":["bob","whistle","bob","whistle","whistle","splash"]},"second":{"id":10,"routine":["bob","whistle","bob","whistle","whistle","splash"]}},"ducklings":[{"id":29,"routine":["bob","whistle","bob","whistle","whistle","splash"]}]}],"hatched":30}