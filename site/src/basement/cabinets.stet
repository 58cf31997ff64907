// The machines themselves. Each is drawn with the middle of its top at the origin.
import ../world/machines { Machine }
import ./layout

table paint(machine: Machine) -> Literal {
  :dot or :temp2 or :gossip     => "#d8cbab"
  :caxton or :pigeon or :magpie => "#c4c6c0"
  :hermes                       => "#59606e"
  :bertha or :domesday          => "#7d9bb3"
  :telex or :tock               => "#8b9c80"
  :quill or :squirrel           => "#c9905f"
  :mother                       => "#bd5a48"
  :cuckoo                       => "#a9a48c"
  :big_ben                      => "#86583a"
}

pub view Cabinet(machine: Machine, is_on: Bool) {
  (width, height) = (layout.width_of(machine), layout.height_of(machine))

  <g class="cabinet" class.off={not is_on}>
    <rect x={-width / 2} width={width} height={height} rx="5" fill={paint(machine)}/>
    <rect class="shade" x={width / 2 - 9} y="1" width="8" height={height - 2} rx="3"/>
    <Front machine={machine}/>
  </g>
}

view Front(machine: Machine) {
  match machine {
    :dot => {
      <Paper y={14} length={26}/> <Lamps y={55} count={3}/>
    }
    :hermes => {
      for row in 0..4 { <Lamps y={17 + 21 * row} count={6}/> }
    }
    :bertha => {
      <Lamps y={15} count={5}/> <Paper y={32} length={56}/>
    }
    :telex => { <Paper y={11} length={22}/> <Keys y={48}/> }
    :caxton => {
      <Lamps y={16} count={2}/> <Drawer y={32}/> <Drawer y={55}/>
    }
    :gossip => { <Screen y={10}/> <Keys y={68}/> }
    :quill => { <Reel x={0} y={29}/> <Paper y={57} length={16}/> }
    :pigeon => { <Lamps y={17} count={4}/> <Keys y={37}/> }
    :cuckoo => { <Dial y={46}/> <Lamps y={102} count={3}/> }
    :magpie => {
      <Lamps y={18} count={5}/>
      for row in 0..4 { <Drawer y={38 + 26 * row}/> }
    }
    :mother => {
      for row in 0..5 { <Lamps y={20 + 18 * row} count={8}/> }
      <Keys y={113}/>
      <Vents y={150}/>
    }
    :big_ben => { <Dial y={44}/> <Pendulum y={88}/> }
    :domesday => {
      <rect class="dark" x="-48" y="10" width="96" height="100" rx="4"/>
      for spool in 0..4 { <Reel x={spool % 2 * 46 - 23} y={36 + spool / 2 * 48}/> }
      <Lamps y={127} count={6}/>
      <Vents y={150}/>
    }
    :squirrel => {
      <Reel x={-23} y={34}/> <Reel x={23} y={34}/> <Lamps y={74} count={7}/> <Drawer y={92}/> <Vents
        y={124}
      />
    }
    :temp2 => { <Screen y={12}/> <Drawer y={70}/> <Keys y={97}/> }
    :tock => {
      <Lamps y={18} count={7}/> <Lamps y={38} count={7}/> <Dial y={98}/>
    }
  }
}

view Lamps(y: Int, count: Int) {
  <rect class="dark" x={-count * 11 / 2 - 3} y={y - 7} width={count * 11 + 6} height="14" rx="3"/>
  for i in 0..count {
    <circle
      class="lamp"
      class.amber={(i + y) % 3 == 0}
      cx={(2 * i + 1 - count) * 11 / 2}
      cy={y}
      r="3"
      style.animation-duration="{1300 + (i * 733 + y * 311) % 2600}ms"
    />
  }
}

view Paper(y: Int, length: Int) {
  <rect class="dark" x="-34" y={y - 3} width="68" height="7" rx="2"/>
  <rect class="pale" x="-27" y={y} width="54" height={length}/>
  for line in 1..length / 6 {
    <path class="fine" d="M -20 {y + line * 7} h {40 - line % 3 * 9}"/>
  }
}

view Keys(y: Int) {
  <path class="keys" d="M -31 {y + 2} h 62 m -58 8 h 54 m -58 8 h 62"/>
}

view Vents(y: Int) {
  <path class="vents" d="M -36 {y} h 72 m 0 7 h -72 m 0 7 h 72"/>
}

view Drawer(y: Int) {
  <rect class="drawer" x="-35" y={y} width="70" height="18" rx="2"/>
  <path class="vents" d="M -12 {y + 9} h 24"/>
}

view Screen(y: Int) {
  <rect class="dark" x="-34" y={y} width="68" height="50" rx="8"/>
  <path class="phosphor" d="M -24 {y + 13} h 38 m -38 8 h 24 m -24 8 h 44 m -44 8 h 7"/>
}

view Reel(x: Int, y: Int) {
  <g transform="translate({x} {y})">
    <circle class="pale" r="19"/>
    <circle class="spokes turning" r="10"/>
    <circle class="dark" r="2"/>
  </g>
}

view Dial(y: Int) {
  <g transform="translate(0 {y})">
    <circle class="pale" r="34"/>
    <circle class="hours" r="28"/>
    <path class="hand" d="M -13 -8 L 0 0 L 14 -17"/>
    <path class="second-hand turning" d="M 0 5 V -26"/>
  </g>
}

view Pendulum(y: Int) {
  <g transform="translate(0 {y})">
    <rect class="dark" x="-30" width="60" height="80" rx="4"/>
    <g class="pendulum"><path d="M 0 2 V 50"/><circle cy="58" r="11"/></g>
  </g>
}

pub view DustSheet(machine: Machine) {
  (half, hem) = (layout.width_of(machine) / 2 + 6, layout.height_of(machine) - 10)

  <path
    class="dust-sheet"
    d="M {-half} {hem} L {4 - half} 8 q 0 -10 10 -10 H {half - 14} q 10 0 10 10 L {half} {hem} q {-half / 2} 12 {-half} 0 t {-half} 0"
  />
  <path
    class="fine"
    d="M -22 14 Q -30 {hem / 2} -26 {hem - 14} M 16 22 Q 24 {hem / 2} 22 {hem - 4}"
  />
}
