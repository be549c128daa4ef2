// A play's puppet, hanging on its strings. They share one body, and differ in head and costume.
import ../rules/plays { Play }
import ./heads { Head }

data Costume { coat: Literal, limbs: Literal, hands: Literal = "#f6cfa4" }

table costume(play: Play) -> Costume {
  :fox         => Costume { coat: "#3f8f6b", limbs: "#e5772b", hands: "#6b2f1a" }
  :fireflies   => Costume { coat: "#ffc93c", limbs: "#7a68b0" }
  :gingerbread => Costume { coat: "#a8682f", limbs: "#b8452f" }
  :kasparek    => Costume { coat: "#d6302b", limbs: "#f3b63a" }
  :goldenhair  => Costume { coat: "#e98aa6", limbs: "#fff3df" }
  :devil       => Costume { coat: "#4a2c33", limbs: "#dd4636", hands: "#dd4636" }
  :otesanek    => Costume { coat: "#fff3df", limbs: "#9a6538", hands: "#6aa84a" }
  :sharpsight  => Costume { coat: "#3673b5", limbs: "#d9c08a" }
  :golem       => Costume { coat: "#b9784f", limbs: "#9c603c", hands: "#b9784f" }
  :goblin      => Costume { coat: "#27856a", limbs: "#d6302b", hands: "#a9d69a" }
  :robots      => Costume { coat: "#a9bac6", limbs: "#6d7f8f", hands: "#a9bac6" }
  :faust       => Costume { coat: "#6a3f86", limbs: "#8d67a8" }
}

pub view Marionette(play: Play) {
  dress = costume(play)

  <svg class="marionette" viewBox="-48 -62 96 168" role="img" aria-label="Puppet for {play.title}">
    <path class="string" d="M0 -10V-900"/>
    <g class="leg left"><Leg color={dress.limbs}/></g>
    <g transform="scale(-1 1)"><g class="leg right"><Leg color={dress.limbs}/></g></g>
    <g class="arm left"><Arm dress={dress}/></g>
    <g transform="scale(-1 1)"><g class="arm right"><Arm dress={dress}/></g></g>
    <path d="M-12 19q12 -5 24 0l8 43q-20 7 -40 0z" fill={dress.coat}/>
    <path class="buttons" d="M0 33h0M0 42h0M0 51h0"/>
    <path class="collar" d="M-13 17l3 9l6 -4l4 6l4 -6l6 4l3 -9q-13 -6 -26 0z"/>
    <Head play={play}/>
  </svg>
}

view Arm(dress: Costume) {
  <path class="string" d="M-38 36L-10 -900"/>
  <path class="limb" d="M-12 24l-13 19l-12 -6" stroke={dress.limbs}/>
  <circle cx="-38" cy="36" r="4.5" fill={dress.hands}/>
}

view Leg(color: Literal) {
  <path class="limb" d="M-8 60l-4 18l2 18" stroke={color}/>
  <path class="shoe" d="M-6 94v8h-17q0 -7 9 -8z"/>
}
