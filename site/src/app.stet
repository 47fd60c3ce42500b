import ./board { Board }

view Page() {
  <main class="dark">
    <header>
      <h1>"Who Holds Up the Throne"</h1>
    </header>
    <div class="floor"><Board/></div>
  </main>
}
