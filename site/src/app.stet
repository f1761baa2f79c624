// The Fungus Pays the Wages: a game about raising a colony of leafcutter ants.
import extra/zoomable { Zoom, Zoomable }
import widgets/dialog
import widgets/toasts
import widgets/tooltips

import ./commands
import ./game
import ./panels/adviser { Adviser }
import ./panels/almanac { Almanac }
import ./panels/help { Help }
import ./panels/orders { Orders }
import ./panels/plant_tags { PlantTags }
import ./panels/report { Report }
import ./panels/title { Title }
import ./panels/top_bar { TopBar }
import ./scene/scene { Scene }

view Page() {
  <main class="game dark" class.on-title={game.is_on_title} on.keydown={commands.press(event)}>
    if not game.is_on_title { <TopBar/> }
    <div class="stage">
      <Picture/>
      if not game.is_on_title {
        if not game.is_over { <Adviser/> }
        <Almanac/>
      }
    </div>
    <aside>
      if game.is_on_title { <Title/> } else if game.is_over { <Report/> } else { <Orders/> }
    </aside>
    if commands.is_help_open { <Help/> }
    <toasts.ToastList/>
    <tooltips.Tooltips/>
    <dialog.ConfirmDialog/>
  </main>
}

// Up to this scale, less than a pixel or so is cut off each side, and the picture looks whole.
const largest_whole_scale = 1.001

const rounding_error = 0.000001

view Picture() {
  var zoom = Zoom()

  // Steps in and back out don't cancel exactly. Zoomable would take what's left for a zoom, and go
  // on keeping a finger from scrolling the page.
  task finish_zooming_out {
    run while 1.0 < @zoom.scale < 1.0 + rounding_error

    @zoom = Zoom()
  }

  <div class="picture" class.zoomed={@zoom.scale > largest_whole_scale}>
    <Zoomable label="The nest" zoom={edit @zoom} most={4.0}><Scene/></Zoomable>
    if not game.is_on_title { <PlantTags/> }
  </div>
}
