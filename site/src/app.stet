import widgets/tooltips
import ./board { Board }
import ./hall { Hall }
import ./toolbar { Toolbar }

view Page() {
  <main class="dark">
    <header>
      <h1>"Who Holds Up the Throne"</h1>
    </header>
    <div class="floor"><Board/><Toolbar/></div>
    <div class="thrones"><Hall/></div>
    <tooltips.Tooltips/>
  </main>
}
