// The current screen, at a phone's width and at a desktop's.
import ./design { Screen }
import ./layout { place }
import ./shares { Pixels }
import ./sketch { Drawing }

pub view Preview(screen: Screen) {
  <div id="stage">
    <div class="frames">
      <Frame id="phone" screen={screen} width={375}/>
      <Frame id="main" screen={screen} width={1024}/>
    </div>
  </div>
}

view Frame(screen: Screen, width: Pixels, ...div) {
  <div class="frame" style.width="{width}px" ...><Drawing root={place(screen.root, width)}/></div>
}
