import widgets/tooltips
import ./board { Board }
import ./counsel { Counsel }
import ./game
import ./hall { Hall }
import ./picker { Picker }
import ./toolbar { Toolbar }

view Page() {
  <main class="dark">
    <header>
      <h1>"Who Holds Up the Throne"</h1>
      <Picker/>
    </header>
    <div class="floor"><Board key={game.id.slug()}/><Toolbar/></div>
    <div class="advice"><Counsel/></div>
    <div class="thrones"><Hall/></div>
    <tooltips.Tooltips/>
  </main>
}
