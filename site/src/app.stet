// A page for designing a kolam, joining its lines into one loop, and drawing it on the ground.
import browser
import icons { Icon }
import site
import widgets/shortcuts
import widgets/tabs
import widgets/toasts
import widgets/tooltips
import ./courtyard_screen { CourtyardScreen }
import ./design_screen { DesignScreen }
import ./double_press
import ./empty_floor { EmptyFloor }
import ./gallery { Gallery }
import ./guide_screen { GuideScreen }
import ./help { Help }
import ./keys
import ./messages
import ./ornaments { Powder }
import ./player
import ./sharing
import ./sheet { PrintScreen }
import ./studio

const config = site.Config { wasm: ["site/src/searches"] }

table Screen | label: Str {
  design     | "Design"
  courtyard  | "Courtyard"
  guide      | "Guide"
  print      | "Print"
}

type Popup = gallery | help

var screen = Screen.design
var popup: Popup? = none
var listener = shortcuts.Listener()

live commands = match @screen {
  :design => keys.design_keys
  :guide => keys.guide_keys
  :courtyard | :print => []
}

fn show(chosen: Screen) {
  studio.cancel_stroke()
  player.pause()
  @screen = chosen
}

fn listen_to_presses() {
  double_press.listen()
  messages.listen()
}

// The browser's own Print command should get the sheet too, whichever screen is showing.
task show_sheet_to_printer {
  loop {
    await Window.wait_for(["beforeprint"])

    // What's been typed in a field is lost if the field is removed while it has the focus.
    document.active_element?.blur()
    await next_draw()
    @popup = none
    sharing.decline_link()
    show(:print)
  }
}

view Page() {
  <div
    class="app"
    class.messages-on-top={messages.are_on_top}
    on.mount={listen_to_presses()}
    on.keydown={if @listener.press(event, @commands) is some(id) { keys.run(id) }}
  >
    <TopBar/>
    <main>
      <tabs.Panel id="screens" class="screen"><CurrentScreen/></tabs.Panel>
    </main>
    if @popup == :help {
      <Help on.close={@popup = none}>
        if not @commands.is_empty() {
          <h3>"Keys for this screen"</h3>
          <shortcuts.Sheet commands={@commands}/>
        }
      </Help>
    }
    if @popup == :gallery {
      <Gallery on.start={show(:design)} on.close={@popup = none}/>
    }
    <sharing.LinkQuestion/>
    <Powder/>
    <toasts.ToastList/>
    <tooltips.Tooltips/>
  </div>
}

view TopBar() {
  <header class="bar">
    <h1><img src="/icon.svg" alt=""/>"Kolam Loop Designer"</h1>
    <tabs.Tabs
      id="screens"
      aria-label="Stages"
      items={Screen.all}
      selected={@screen}
      on.select={show(value)}
    >
      view label(tab) { {tab.label} }
    </tabs.Tabs>
    <div class="actions">
      <button class="ghost" on.click={@popup = :gallery}>
        <Icon name={icons.layout_grid}/>
        <span>"New"</span>
      </button>
      <button class="ghost" on.click={sharing.copy_link()}>
        <Icon name={icons.link}/>
        <span>"Copy link"</span>
      </button>
      <button class="ghost" on.click={@popup = :help}>
        <Icon name={icons.circle_question_mark}/>
        <span>"Help"</span>
      </button>
    </div>
  </header>
}

view CurrentScreen() {
  if @screen is :guide | :print and studio.settled.dots().is_empty() {
    <div class="stage bare"><EmptyFloor on.set_dots={show(:design)}/></div>
    return
  }

  match @screen {
    :design => <DesignScreen on.done={show(:courtyard)}/>
    :courtyard => <CourtyardScreen on.set_dots={show(:design)}/>
    :guide => <GuideScreen/>
    :print => <PrintScreen/>
  }
}
