// The cabin behind Noor, which keeps the marks of everything that she has done. Each mark has a
// `data-deed`, and the coordinates are the scene's.
import ../deeds { Deed }

pub view Cabin(deeds: [Deed]) {
  <g class="cabin">
    <rect class="wall" x="300" y="20" width="500" height="420"/>
    <path class="padding" d="M300 165H800M300 290H800M462 20V440M612 20V440"/>
    <Radio is_lit={deeds.has(:fitted_fuse)}/>
    <Calendar is_inked={deeds.has(:inked_calendar)}/>
    <Valve is_shut={deeds.has(:shut_valve)}/>
    <Lamp is_lit={deeds.has(:fixed_lamp)}/>
    <Gerald is_pruned={deeds.has(:pruned_gerald)} is_picked={deeds.has(:picked_tomato)}/>
    <Alarm is_pulled={deeds.has(:pulled_alarm)}/>
  </g>
}

// What has ended up between Noor and you, floating or on the glass itself.
pub view Clutter(deeds: [Deed]) {
  <g class="cabin">
    if deeds.has(:heated_soup) { <Soup/> }
    if deeds.has(:blew_up_glove) { <Glove/> }
    if deeds.has(:made_ring) { <Ring/> }
    if deeds.has(:picked_tomato) {
      <circle class="fruit adrift" data-deed="picked_tomato" cx="668" cy="222" r="10"/>
    }
    if deeds.has(:loosed_chili) {
      <path
        class="chili"
        data-deed="loosed_chili"
        d="M440 150l4 2M455 128l-2 4M470 160l3 -3M425 176l4 0M590 150l3 3M604 182l-3 2M622 160l1 4M580 108l4 -1M448 200l2 3M632 204l4 1M470 104l3 2M410 150l1 -4"
      />
    }
    if deeds.has(:drew_heart) {
      <path
        class="marker"
        data-deed="drew_heart"
        d="M410 312c-74 -48 -34 -100 -2 -62c28 -42 74 8 -4 66"
      />
    }
  </g>
}

view Radio(is_lit: Bool) {
  <g transform="translate(366 78)">
    <rect class="metal" width="84" height="46" rx="7"/>
    <rect class="screen" x="8" y="9" width="44" height="28" rx="3"/>
    <circle class="pale" cx="68" cy="23" r="8"/>
    if is_lit {
      <path class="signal" data-deed="fitted_fuse" d="M12 23h6l4 -9l6 18l6 -18l5 14l3 -5h6"/>
    } else {
      <path class="dead" d="M13 23h34"/>
    }
  </g>
}

view Calendar(is_inked: Bool) {
  <g transform="translate(694 96) rotate(5)">
    <rect class="pale" width="56" height="56" rx="3"/>
    <rect class="red" width="56" height="13" rx="3"/>
    <path class="days" d="M9 23h39M9 34h39M9 45h39"/>
    if is_inked {
      <circle class="marker" data-deed="inked_calendar" cx="45" cy="34" r="10"/>
    }
  </g>
}

view Valve(is_shut: Bool) {
  <g transform="translate(642 116)">
    <path class="metal" d="M-8 -100h16V330h-16Z"/>
    <g class="wheel" class.shut={is_shut}>
      <path class="rim edge" d="M0 -28a28 28 0 1 0 0.1 0V28M-28 0H28"/>
      <path class="rim" d="M0 -28a28 28 0 1 0 0.1 0V28M-28 0H28"/>
    </g>
    <circle class="pale" r="6"/>
    if is_shut {
      <g data-deed="shut_valve" transform="translate(14 24) rotate(-18)">
        <path class="gold" d="M0 0v10l-12 8v30h24v-30l-12 -8"/>
        <path d="M-6 33l5 6l8 -13"/>
      </g>
    }
  </g>
}

view Lamp(is_lit: Bool) {
  <g transform="translate(714 206)">
    if is_lit {
      <path class="beam" data-deed="fixed_lamp" d="M-20 8L-58 170H58L20 8Z"/>
    }
    <path d="M0 -14V-26H90"/>
    <circle class="bulb" class.lit={is_lit} cy="9" r="9"/>
    <path class="metal" d="M-24 8q2 -24 24 -24t24 24Z"/>
  </g>
}

view Gerald(is_pruned: Bool, is_picked: Bool) {
  leaf = "q4 -22 30 -16q-6 22 -30 16Z"
  left_leaf = "q-4 -22 -30 -16q6 22 30 16Z"

  <g transform="translate(708 334)">
    <path class="stem" d="M0 0q-5 -36 3 -70"/>
    <path class="leaf" d="M3 -68{leaf}"/>
    if is_pruned {
      <path class="stem" data-deed="pruned_gerald" d="M-1 -16l9 -5M-1 -30l-9 -5M0 -44l9 -4"/>
    } else {
      <path class="leaf" d="M0 -12{leaf}M-2 -34{left_leaf}M0 -42{leaf}M0 -58{left_leaf}"/>
    }
    <path class="pot" d="M-22 0h44l-6 36h-32Z"/>
    <rect class="pale" x="-12" y="10" width="24" height="11"/>
    if not is_picked { <circle class="fruit" cx="-15" cy="-17" r="9"/> }
  </g>
}

view Alarm(is_pulled: Bool) {
  if is_pulled {
    <g data-deed="pulled_alarm">
      <rect class="alarm-glow" x="300" y="20" width="500" height="420"/>
      <path class="rays" d="M508 62l-22 6M572 62l22 6M518 80l-14 14M562 80l14 14"/>
    </g>
  }
  <path class="bulb" class.ringing={is_pulled} d="M522 40v14a18 18 0 0 0 36 0v-14Z"/>
}

view Soup() {
  <g data-deed="heated_soup" transform="translate(412 358) rotate(-16)">
    <g class="adrift">
      <path class="pale" d="M-18 -22h36l3 46h-42ZM-4 -22v-9h8v9"/>
      <path class="pot" d="M-11 -2h22q0 14 -11 14t-11 -14Z"/>
      <path class="steam" d="M-10 -38q-6 -6 0 -12t0 -12M10 -38q-6 -6 0 -12t0 -12"/>
    </g>
  </g>
}

view Glove() {
  <g data-deed="blew_up_glove" transform="translate(634 352) rotate(12)">
    <g class="adrift">
      <path
        class="rubber"
        d="M-5 26q-24 -8 -21 -30l-10 -12q2 -9 14 0l-2 -22q7 -8 12 14l4 -22q8 -4 8 21l10 -19q8 0 2 23l13 -11q7 5 -3 20q6 30 -17 38l4 7h-18Z"
      />
      <path d="M-9 -4v2M7 -4v2M-10 7q9 9 18 0"/>
    </g>
  </g>
}

view Ring() {
  <g data-deed="made_ring" transform="translate(420 168)">
    <g class="adrift">
      <circle class="band edge" r="12"/>
      <circle class="band" r="12"/>
      <path class="pale" d="M0 -12l-9 -9l5 -6h8l5 6Z"/>
      <path class="rays" d="M-16 -30l-5 -5M16 -30l5 -5M0 -35v-7"/>
    </g>
  </g>
}
