// A key to the board, which shows while no mirror is selected.
import ./layout
import ./threads { BeadFace }

pub view Legend() {
  <ul class="legend">
    <Entry text="Click a mirror's number to see its pairs.">
      <circle r="20" fill="currentColor"/>
      <text>"2"</text>
    </Entry>
    <Entry text="Then click a bead to link a pair as same or opposite.">
      <BeadFace relation={:opposite} is_linked={true}/>
    </Entry>
    <Entry text="An arrow marks each cell that a mirror faces.">
      <rect x="-21" y="-21" width="42" height="42" rx="7" fill="var(--socket)"/>
      <path d={layout.arrow_path} transform="translate(7 0)" fill="currentColor"/>
    </Entry>
    <Entry text="Click a cell to shade it. Those with a gold line are given.">
      <rect x="-21" y="-21" width="42" height="42" rx="7" fill="var(--ivory)"/>
      <rect class="gilt" x="-16" y="-16" width="32" height="32" rx="4"/>
    </Entry>
  </ul>
}

view Entry(text: Str, children: view()) {
  <li>
    <svg viewBox="-22 -22 44 44" aria-hidden="true">children()</svg>
    <span>{text}</span>
  </li>
}
