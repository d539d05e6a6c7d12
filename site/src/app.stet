import ./art/svg
import ./art/theater { Theater }
import ./rules/show { Show }

var show = Show(:high_street)

view Page() {
  <main class="light">
    <div class="beach">
      <svg viewBox="0 0 {svg.width} {svg.height}" role="img" aria-label="The puppet booth">
        <Theater show={@show}/>
      </svg>
    </div>
  </main>
}
