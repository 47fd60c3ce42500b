// The people, drawn in SVG around the origin. Each fits in a cell that's 100 wide.
import ./court { Rival }
import ./grid { Direction }
import ./verdict { Standing }

const skins: [Literal] = ["#f8d9bd", "#dba777", "#f0c49c", "#a9714a", "#c78d5e"]

const hairs: [Literal] = [
  "#4a2c1c", "#b5541f", "#2a2026", "#d9a441", "#7a4a26", "#d8d2cc", "#3b2a22",
]

pub view Courtier(role: Int, gaze: Direction? = none, is_lifting: Bool = false) {
  skin = skins[role % skins.size]
  hair = hairs[role % hairs.size]

  <g class="figure">
    if is_lifting {
      <path class="robe" d="M-16 14Q-34 2-27-32H-20Q-22-6-9 0ZM16 14Q34 2 27-32H20Q22-6 9 0Z"/>
      for x in [-23, 23] { <circle cx={x} cy="-34" r="4.5" fill={skin}/> }
    }
    if role % 6 == 4 { <path fill={hair} d="M-15 3Q-19-28 0-28T15 3Z"/> }
    <path class="robe" d="M-22 31C-23 10-15-3 0-3S23 10 22 31Q0 36-22 31Z"/>
    <path class="linen" d="M-10-1Q0 14 10-1Z"/>
    <Face skin={skin} gaze={gaze} is_smiling={gaze is not none}/>
    <Headwear style={role % 6} hair={hair}/>
  </g>
}

view Face(skin: Literal, gaze: Direction?, is_smiling: Bool) {
  <circle cy="-13" r="12.5" fill={skin}/>
  <g class="features" style.translate="{(gaze?.columns else 0) * 4}px {(gaze?.rows else 0) * 2}px">
    <circle cx="-4" cy="-12" r="1.6"/>
    <circle cx="4" cy="-12" r="1.6"/>
    <path class="mouth" d={if is_smiling { "M-3-7.5Q0-4.5 3-7.5" } else { "M-2-6.5H2" }}/>
  </g>
}

view Headwear(style: Int, hair: Literal) {
  match style {
    0 => {
      <path class="linen" d="M17-37Q28-24 23-8 17-20 17-37Z"/>
      <path class="trim" d="M-11-21 17-37 13-14Q2-22-11-21Z"/>
    }
    1 => {
      <path class="linen" d="M5-25Q12-38 23-34 18-25 5-25Z"/>
      <path class="trim" d="M-15-18Q-17-30 0-29T14-19Q0-22-15-18Z"/>
    }
    2 => {
      <circle cx="-14" cy="-14" r="5.5" fill={hair}/>
      <circle cx="14" cy="-14" r="5.5" fill={hair}/>
      <path fill={hair} d="M-13-14Q-13-27 0-27T13-14Q4-16 0-22-4-16-13-14Z"/>
    }
    3 => <path fill={hair} d="M-14-9Q-17-28 0-28T14-9L10-18H-10Z"/>
    4 => {
      <path fill={hair} d="M-13-13Q-13-27 0-27T13-13Q6-21 0-20T-13-13Z"/>
      <circle class="trim" cx="10" cy="-23" r="4"/>
    }
    else => {
      <path class="trim" d="M-10-20-8-32H8L10-20Z"/>
      <rect class="robe" x="-16" y="-22" width="32" height="4.5" rx="2"/>
    }
  }
}

pub view Monarch(rival: Rival, is_pleased: Bool) {
  <g class="figure">
    <path class="gilt" d="M-27 36V-24L-31-36-19-31Q0-50 19-31L31-36 27-24V36Z"/>
    <path class="trim" d="M-21 20V-23Q0-43 21-23V20Z"/>
    <rect class="gilt" x="-33" y="10" width="66" height="28" rx="4"/>
    <path class="robe" d="M-22 36C-24 10-15-3 0-3S24 10 22 36Z"/>
    if rival == :queen { <path fill="#b5541f" d="M-16 3Q-19-27 0-27T16 3Z"/> }
    <path class="linen" d="M-17 5Q0-11 17 5 0 13-17 5Z"/>
    <Face skin={skins[Int(rival) * 3 % skins.size]} gaze={none} is_smiling={is_pleased}/>
    match rival {
      :queen => <path class="gilt" d="M-12-19-15-34-7-27 0-37 7-27 15-34 12-19Z"/>
      :duke => {
        <path class="robe" d="M-12-22Q-12-35 0-35T12-22Z"/>
        <path class="gilt" d="M-13-18V-27L-6-23 0-28 6-23 13-27V-18Z"/>
        <path fill="#2a2026" d="M0-9Q-5-10-9-6-3-5 0-8 3-5 9-6 5-10 0-9Z"/>
      }
      :bishop => {
        <path class="linen" d="M-11-19Q-16-31 0-42 16-31 11-19Z"/>
        <path class="gilt" d="M-2-19V-40L0-42 2-40V-19Z"/>
      }
    }
  </g>
}

pub view Shield(number: Int, standing: Standing) {
  <g class="shield {standing.name}">
    <path d="M-17 3H17V20Q17 31 0 37-17 31-17 20Z"/>
    <text y="26" class.long={number > 9}>"{number}"</text>
  </g>
}
