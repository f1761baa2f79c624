// The Fungus Pays the Wages: a game about raising a colony of leafcutter ants.
import extra/zoomable { Zoom, Zoomable }
import widgets/dialog
import widgets/toasts
import widgets/tooltips

import ./commands
import ./game
import ./panels/adviser { Adviser }
import ./panels/almanac { Almanac }
import ./panels/help { Help }
import ./panels/orders { Orders }
import ./panels/plant_tags { PlantTags }
import ./panels/report { Report }
import ./panels/title { Title }
import ./panels/top_bar { TopBar }
import ./scene/scene { Scene }

view Page() {
  <main class="game dark" class.on-title={game.is_on_title} on.keydown={commands.press(event)}>
    if not game.is_on_title { <TopBar/> }
    <div class="stage">
      <Picture/>
      if not game.is_on_title {
        if not game.is_over { <Adviser/> }
        <Almanac/>
      }
    </div>
    <aside>
      if game.is_on_title { <Title/> } else if game.is_over { <Report/> } else { <Orders/> }
    </aside>
    if commands.is_help_open { <Help/> }
    <toasts.ToastList/>
    <tooltips.Tooltips/>
    <dialog.ConfirmDialog/>
  </main>
}

view Picture() {
  var zoom = Zoom()

  <div class="picture" class.zoomed={@zoom.scale > 1.0}>
    <Zoomable label="The nest" zoom={edit @zoom} most={4.0}><Scene/></Zoomable>
    if not game.is_on_title { <PlantTags/> }
  </div>
}
