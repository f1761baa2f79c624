import ./scene/scene { Scene }

view Page() {
  <main><Scene/></main>
}
