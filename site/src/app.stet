import widgets/tooltips
import ./board { Board }
import ./counsel { Counsel }
import ./hall { Hall }
import ./toolbar { Toolbar }

view Page() {
  <main class="dark">
    <header>
      <h1>"Who Holds Up the Throne"</h1>
    </header>
    <div class="floor"><Board/><Toolbar/></div>
    <div class="advice"><Counsel/></div>
    <div class="thrones"><Hall/></div>
    <tooltips.Tooltips/>
  </main>
}
