{"seed":1,"temperament":"choosy","season":4,"ring":{"ponds":[[],[{"id":16,"routine":["whistle","bob","bob","bob","splash","whistle","splash"]},{"id":18,"routine":["whistle","splash","whistle","bob","splash","whistle","splash"]},{"id":19,"routine":["whistle","bob","bob","bob","whistle","whistle","splash"]}],[{"id":6,"routine":["bob","whistle","bob","splash","splash","whistle","splash"]},{"id":7,"routine":["whistle","bob","bob","bob","splash","whistle","splash"]},{"id":8,"routine":["bob","whistle","bob","splash","whistle","whistle"]},{"id":15,"routine":["bob","whistle","bob","splash","whistle","splash"]}],[{"id":2,"routine":["bob","whistle","bob","splash","whistle","splash"]},{"id":3,"routine":["bob","whistle","bob","whistle","whistle","splash"]},{"id":14,"routine":["bob","whistle","bob","splash","whistle","splash"]},{"id":21,"routine":["bob","whistle","bob","splash","splash","whistle","splash"]},{"id":22,"routine":["whistle","bob","whistle","bob","splash","whistle","splash"]}],[{"id":9,"routine":["bob","whistle","bob","splash","whistle","splash"]},{"id":10,"routine":["bob","whistle","bob","whistle","whistle","splash"]},{"id":13,"routine":["bob","whistle","bob","whistle","whistle","whistle","splash","splash"]}],[],[]]},"notebook":[{"season":1,"from":"home","to":"home","pair":{"first":{"id":0,"routine":["bob","whistle","bob","splash","whistle","splash"]},"second":{"id":1,"routine":["whistle","bob","whistle","bob","splash","whistle","splash"]}},"ducklings":[{"id":4,"routine":["whistle","bob","whistle","bob","splash","whistle","splash"]},{"id":5,"routine":["bob","whistle","bob","splash","whistle","splash"]},{"id":6,"routine":["bob","whistle","bob","splash","splash","whistle","splash"]},{"id":7,"routine":["whistle","bob","bob","bob","splash","whistle","splash"]},{"id":8,"routine":["bob","whistle","bob","splash","whistle","whistle"]}]},{"season":1,"from":"home","to":"willow_pool","pair":{"first":{"id":3,"routine":["bob","whistle","bob","whistle","whistle","splash"]},"second":{"id":7,"routine":["whistle","bob","bob","bob","splash","whistle","splash"]}},"ducklings":[]},{"season":2,"from":"home","to":"home","pair":{"first":{"id":3,"routine":["bob","whistle","bob","whistle","whistle","splash"]},"second":{"id":0,"routine":["bob","whistle","bob","splash","whistle","splash"]}},"ducklings":[{"id":9,"routine":["bob","whistle","bob","splash","whistle","splash"]},{"id":10,"routine":["bob","whistle","bob","whistle","whistle","splash"]},{"id":11,"routine":["bob","whistle","bob","whistle","whistle","whistle"]},{"id":12,"routine":["bob","whistle","splash","splash","whistle","splash"]},{"id":13,"routine":["bob","whistle","bob","whistle","whistle","whistle","splash","splash"]}]},{"season":2,"from":"alder_tarn","to":"home","pair":{"first":{"id":9,"routine":["bob","whistle","bob","splash","whistle","splash"]},"second":{"id":0,"routine":["bob","whistle","bob","splash","whistle","splash"]}},"ducklings":[{"id":14,"routine":["bob","whistle","bob","splash","whistle","splash"]}]},{"season":2,"from":"home","to":"willow_pool","pair":{"first":{"id":2,"routine":["bob","whistle","bob","splash","whistle","splash"]},"second":{"id":8,"routine":["bob","whistle","bob","splash","whistle","whistle"]}},"ducklings":[{"id":15,"routine":["bob","whistle","bob","splash","whistle","splash"]}]},{"season":3,"from":"willow_pool","to":"willow_pool","pair":{"first":{"id":7,"routine":["whistle","bob","bob","bob","splash","whistle","splash"]},"second":{"id":15,"routine":["bob","whistle","bob","splash","whistle","splash"]}},"ducklings":[{"id":16,"routine":["whistle","bob","bob","bob","splash","whistle","splash"]},{"id":17,"routine":["whistle","bob","whistle","bob","splash","whistle","splash"]},{"id":18,"routine":["whistle","splash","whistle","bob","splash","whistle","splash"]},{"id":19,"routine":["whistle","bob","bob","bob","whistle","whistle","splash"]},{"id":20,"routine":["splash","whistle","bob","splash","whistle","splash"]}]},{"season":3,"from":"willow_pool","to":"reed_marsh","pair":{"first":{"id":8,"routine":["bob","whistle","bob","splash","whistle","whistle"]},"second":{"id":16,"routine":["whistle","bob","bob","bob","splash","whistle","splash"]}},"ducklings":[]},{"season":3,"from":"willow_pool","to":"home","pair":{"first":{"id":6,"routine":["bob","whistle","bob","splash","splash","whistle","splash"]},"second":{"id":2,"routine":["bob","whistle","bob","splash","whistle","splash"]}},"ducklings":[{"id":21,"routine":["bob","whistle","bob","splash","splash","whistle","splash"]}]},{"season":3,"from":"alder_tarn","to":"home","pair":{"first":{"id":9,"routine":["bob","whistle","bob","splash","whistle","splash"]},"second":{"id":1,"routine":["whistle","bob","whistle","bob","splash","whistle","splash"]}},"ducklings":[{"id":22,"routine":["whistle","bob","whistle","bob","splash","whistle","splash"]}]}],"hatched":23,"recorded":{"first_season":0,"first_ponds":{"ponds":[[],[],[],[{"id":0,"routine":["bob","whistle","bob","splash","whistle","splash"]},{"id":1,"routine":["whistle","bob","whistle","bob","splash","whistle","splash"]},{"id":2,"routine":["bob","whistle","bob","splash","whistle","splash"]},{"id":3,"routine":["bob","whistle","bob","whistle","whistle","splash"]}],[],[],[]]},"endings":[{"nest_at":0,"visits":1,"pond":"willow_pool","kept":[6,7,8]},{"nest_at":2,"visits":2,"pond":"alder_tarn","kept":[9,10,13]},{"nest_at":5,"visits":3,"pond":"reed_marsh","kept":[16,18,19]}]}}