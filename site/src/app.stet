import ./preview/certificate { Certificate }

view Page() {
  <main><Certificate/></main>
}
