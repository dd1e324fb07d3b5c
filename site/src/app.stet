import ./rules/air

view Page() {
  <h1>"The Waving Tube People"</h1>
}
