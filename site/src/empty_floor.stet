// What a screen shows in place of a kolam that has no dots.

pub view EmptyFloor(on.set_dots) {
  <div class="empty-floor">
    <p class="notice">"There are no dots on the floor yet."</p>
    <button class="primary" on.click={on.set_dots()}>"Set some dots"</button>
  </div>
}
