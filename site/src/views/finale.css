.parade {
  --portrait: 80%;
  display: grid;
  grid-template-columns: repeat(7, minmax(0, 1fr));
  margin-bottom: 0;
  padding: 0;
  list-style: none;
}

li { display: flex; flex-direction: column; align-items: center; margin: 0; text-align: center; }
small { font-size: 0.72rem; line-height: 1.2; }
