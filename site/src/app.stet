import ./parts/sphere { Sphere }
import ./rules/bloch { Direction }

var arrow = Direction.plus_z

view Page() {
  <main class="flow narrow dark">
    <Sphere arrow={@arrow} can_pick={true} on.pick={@arrow = value}/>
  </main>
}
