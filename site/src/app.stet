import ./stage { Stage }

view Page() {
  <main><div class="stage"><Stage/></div></main>
}
