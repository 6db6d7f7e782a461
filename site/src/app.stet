import ./views/valley_map { ValleyMap }

view Page() {
  <main><ValleyMap/></main>
}
