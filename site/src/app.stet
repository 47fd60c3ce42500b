import widgets/tooltips
import ./board { Board }
import ./toolbar { Toolbar }

view Page() {
  <main class="dark">
    <header>
      <h1>"Who Holds Up the Throne"</h1>
    </header>
    <div class="floor"><Board/></div>
    <Toolbar/>
    <tooltips.Tooltips/>
  </main>
}
