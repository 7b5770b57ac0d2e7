// Two bars on one scale, with a block for each unit, which show at a glance how even a battle is.
import ./wording

pub view Balance(ours: [Int], theirs: [Int]) {
  live scale = max(ours.sum(), theirs.sum())

  <div class="balance">
    <span>"You"</span>
    <Bar class="bar ours" values={ours} scale={@scale}/>
    <strong>{wording.points(ours.sum())}</strong>
    <span>"Them"</span>
    <Bar class="bar theirs" values={theirs} scale={@scale}/>
    <strong>{wording.points(theirs.sum())}</strong>
  </div>
}

view Bar(values: [Int], scale: Int, ...div) {
  <div aria-hidden="true" ...>
    for i, points in values key i {
      share = 100.0 * F64(points) / F64(scale)
      <i style.width="{share}%"></i>
    }
  </div>
}
