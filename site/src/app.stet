// A page for designing a kolam, joining its lines into one loop, and drawing it on the ground.
import icons { Icon }
import widgets/toasts
import widgets/tooltips
import ./design_screen { DesignScreen }
import ./gallery { Gallery }
import ./sharing

var is_gallery_open = false

view Page() {
  <div class="app">
    <header class="bar">
      <h1><img src="/icon.svg" alt=""/>"Kolam Loop Designer"</h1>
      <div class="actions">
        <button class="ghost" on.click={@is_gallery_open = true}>
          <Icon name={icons.layout_grid}/>"New"
        </button>
        <button class="ghost" on.click={sharing.copy_link()}>
          <Icon name={icons.link}/>"Copy link"
        </button>
      </div>
    </header>
    <main class="screen"><DesignScreen/></main>
    if @is_gallery_open { <Gallery on.close={@is_gallery_open = false}/> }
    <sharing.LinkQuestion/>
    <toasts.ToastList/>
    <tooltips.Tooltips/>
  </div>
}
