import ./rules/mirror

view Page() {
  <main class="flow">
    <h1>"Which Flame Is Mine"</h1>
  </main>
}
