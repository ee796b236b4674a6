import ./screens/playground { Playground }

view Page() {
  <main class="page">
    <header class="masthead">
      <h1>"Where the Qubit Points"</h1>
    </header>
    <Playground/>
  </main>
}
