// A page for designing a kolam, joining its lines into one loop, and drawing it on the ground.
import widgets/toasts
import widgets/tooltips
import ./design_screen { DesignScreen }

view Page() {
  <div class="app">
    <header class="bar">
      <h1><img src="/icon.svg" alt=""/>"Kolam Loop Designer"</h1>
    </header>
    <main class="screen"><DesignScreen/></main>
    <toasts.ToastList/>
    <tooltips.Tooltips/>
  </div>
}
