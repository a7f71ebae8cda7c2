// An address in the middle, with lines running left to its old readers and right to its new ones.
// Only the lines are SVG. The labels are ordinary text, so they keep their size at any width.
import ../rules/drawing { Line }
import ../rules/figure { Figure }
import ../rules/words

// Heights are in pixels, and distances across are percentages of a line's length.
const line_height = 44
const mark_height = 14
const bend_width = 12

const long_name = 20
const most_in_a_tip = 30

pub view RouteFigure(figure: Figure, is_faded: Bool = false, children: view()) {
  <article
    class="figure"
    class.faded={is_faded}
    data-verdict={figure.verdict}
    aria-label={figure.name}
  >
    <header>
      <h3 class.long={figure.name.size > long_name}>{figure.name}</h3>
      <p><span class="kicker">{figure.verdict.label}</span> " " <span>{figure.roles}</span></p>
    </header>
    <Side class="before" title="Old host" lines={figure.before}/>
    <Side class="after" title="New host" lines={figure.after}>
      if not figure.note.is_empty() { <p class="note">{figure.note}</p> }
    </Side>
    <footer>children()</footer>
  </article>
}

pub view ColumnHeads() {
  <div class="heads kicker" aria-hidden="true">
    <span>"← Who gets it on the old host"</span>
    <span>"Mail sent to"</span>
    <span>"Who gets it on the new host →"</span>
  </div>
}

view Side(title: Str, lines: [Line], children: view(), ...div) {
  live gap = if lines.any(line => line.mark is not none) { mark_height } else { 0 }

  <div ...>
    <p class="side-title kicker">{title}</p>
    <ul style.gap="{@gap}px">
      for row, line in lines key row { <Branch row={row} line={line} gap={@gap}/> }
    </ul>
    children()
  </div>
}

view Branch(row: Int, line: Line, gap: Int) {
  <li data-tone={line.tone} class.fold={not line.folded.is_empty()} style.height="{line_height}px">
    <div class="wire">
      <svg viewBox="0 0 100 {line_height}" preserveAspectRatio="none" aria-hidden="true">
        <Wire shared={line.shared} drop={(row - line.parent) * (line_height + gap)}/>
      </svg>
      for i in line.shared..line.stops.size {
        stop = line.stops[i]
        <span
          class="stop"
          class.fold={stop.addresses.size > 1}
          tabindex={tab_stop_if(stop.addresses.size > 1)}
          style.inset-inline-start="{stop_x(i)}%"
          data-tip={stop.addresses.join(" → ")}
        >
          <span>{stop.label}</span> " " <i>{stop.role}</i> " "
        </span>
      }
    </div>
    <div class="landing">
      <b data-tip={tip_for(line)} tabindex={tab_stop_if(not line.folded.is_empty())}>
        <Breakable address={line.label}/>
      </b>
      if line.mark is some(mark) { " " <i data-tip={mark}>{mark}</i> }
      " " <i>{line.note}</i>
    </div>
  </li>
}

// If an address needs two lines, it breaks after its @.
view Breakable(address: Str) {
  for i, part in address.split_inclusive('@') key i { {part} <wbr/> }
}

// A wire leaves its parent's just past their last shared stop, and bends down to its own row.
view Wire(shared: Int, drop: Int) {
  x = if shared == 0 { 0 } else { stop_x(shared - 1) + 9 }
  y = line_height / 2
  top = y - drop
  middle = x + bend_width / 2

  <path d="M{x} {top}C{middle} {top} {middle} {y} {x + bend_width} {y}H100"/>
}

// A label may be cut short, or may stand for several addresses.
fn tip_for(line: Line) -> Text {
  if line.folded.is_empty() { line.label } else { words.name_some(line.folded, "", most_in_a_tip) }
}

// A fold takes the focus, so that the keyboard can show its tip.
fn tab_stop_if(is_fold: Bool) -> Int? {
  if is_fold { 0 } else { none }
}

fn stop_x(index: Int) -> Int { 31 + 41 * index }
