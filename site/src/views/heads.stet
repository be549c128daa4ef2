// A carved head for each play. Each is drawn round the origin, with a face of radius 15.
import ../rules/plays { Play }

const skin: Literal = "#f6cfa4"
const ink: Literal = "#33201c"

// The head by itself, to stand for its play in a list. The play's title should be near it.
pub view Emblem(play: Play) {
  <svg class="emblem" viewBox="-27 -35 54 60" aria-hidden="true"><Head play={play}/></svg>
}

pub view Head(play: Play) {
  match play {
    :fox => <Fox/>
    :fireflies => <Firefly/>
    :gingerbread => <Witch/>
    :kasparek => <Jester/>
    :goldenhair => <Princess/>
    :devil => <Devil/>
    :otesanek => <Stump/>
    :sharpsight => <Sharpsight/>
    :golem => <Golem/>
    :goblin => <Goblin/>
    :robots => <Robot/>
    :faust => <Faust/>
  }
}

view Eyes(color: Literal = ink) {
  <path d="M-5.5 -1h0M5.5 -1h0" stroke={color} stroke-width="4" stroke-linecap="round"/>
}

view Line(d: Literal, color: Literal = ink, width: F64 = 1.5) {
  <path d={d} fill="none" stroke={color} stroke-width={width} stroke-linecap="round"/>
}

view Face(color: Literal = skin) {
  <circle r="15" fill={color}/>
  <Line d="M-9.5 5h0M9.5 5h0" color="#e8645266" width={6.0}/>
  <Eyes/>
  <Line d="M-4 7q4 4 8 0"/>
}

view Fox() {
  <path d="M-18 -28l13 14h10l13 -14l3 31l-21 14l-21 -14z" fill="#e5772b"/>
  <path d="M-16 -21l6 8l-7 3zM16 -21l-6 8l7 3z" fill="#6b2f1a"/>
  <path d="M-21 3q14 -3 21 8q7 -11 21 -8l-21 15z" fill="#fff3df"/>
  <Eyes/>
  <circle cy="13" r="3" fill={ink}/>
}

view Firefly() {
  <Line d="M-5 -15q-2 -11 -10 -12M5 -15q2 -11 10 -12" color="#7a68b0" width={2.0}/>
  <Line d="M-16 -27h0M16 -27h0" color="#ffc93c" width={9.0}/>
  <circle cy="-1" r="18" fill="#5a4a8f"/>
  <Face/>
  <path d="M-15 -5a16 16 0 0 1 30 0q-10 -6 -15 0q-5 -6 -15 0z" fill="#5a4a8f"/>
}

view Witch() {
  <path d="M0 -25q22 12 19 31l-13 12l7 7l-13 -5l-13 5l7 -7l-13 -12q-3 -19 19 -31z" fill="#b8452f"/>
  <Line d="M0 -20h0M-8 -17h0M8 -17h0M-14 -11h0M14 -11h0" color="#fff3df" width={2.6}/>
  <Face color="#e6c396"/>
  <path d="M-14 -5q3 -11 14 -10q11 -1 14 10q-10 -2 -14 -8q-4 6 -14 8z" fill="#d9d6d2"/>
  <path d="M0 -1q13 4 11 9q-6 -3 -12 -3z" fill="#c9905c"/>
}

view Jester() {
  <Face/>
  <path
    d="M-15 -6q-1 -11 -9 -9q8 -14 18 -2q0 -10 6 -14q6 4 6 14q10 -12 18 2q-8 -2 -9 9z"
    fill="#d6302b"
  />
  <Line d="M-14 -7q14 -5 28 0" color="#f3b63a" width={3.5}/>
  <Line d="M-23 -13h0M0 -31h0M23 -13h0" color="#f3b63a" width={7.0}/>
}

view Princess() {
  <path d="M0 -19q19 0 19 20q0 12 4 22h-46q4 -10 4 -22q0 -20 19 -20z" fill="#f0b92e"/>
  <Face/>
  <path d="M-16 0q0 -17 16 -17t16 17q-12 -4 -16 -12q-4 8 -16 12z" fill="#f0b92e"/>
  <path d="M-9 -17l-3 -13l7 5l5 -8l5 8l7 -5l-3 13z" fill="#d98316"/>
}

view Devil() {
  <path d="M-13 -7q-10 -11 -3 -24q2 12 11 17zM13 -7q10 -11 3 -24q-2 12 -11 17z" fill="#e3b765"/>
  <path d="M-13 -3l-11 -5l9 14zM13 -3l11 -5l-9 14z" fill="#b52a26"/>
  <Face color="#dd4636"/>
  <path d="M-13 -8a15 15 0 0 1 26 0l-8 -2l-5 5l-5 -5zM-5 13h10l-5 11z" fill={ink}/>
  <path d="M-2 9h5v3a2.5 2.5 0 0 1 -5 0z" fill="#ffb3ad"/>
}

view Stump() {
  <Line d="M6 -17l5 -9" color="#8a5a32" width={3.5}/>
  <path d="M11 -25q0 -10 12 -9q-1 11 -12 9z" fill="#6aa84a"/>
  <path d="M-16 -16h32l1 27l5 9l-13 -3h-18l-13 3l5 -9z" fill="#9a6538"/>
  <ellipse cy="-16" rx="16" ry="5" fill="#e3bd82"/>
  <ellipse cy="-16" rx="8" ry="2.2" fill="none" stroke="#9a6538"/>
  <Eyes color="#fff3df"/>
  <path d="M-10 5h20q-1 10 -10 10t-10 -10z" fill={ink}/>
  <path d="M-7 5l2 4l2 -4zM3 5l2 4l2 -4z" fill="#fff3df"/>
}

view Sharpsight() {
  <Face/>
  <path d="M-15 -5h30l9 -4l-3 7l4 6l-10 -2h-30z" fill="#d6302b"/>
  <path d="M-21 -9l10 -4l9 -22l13 22l10 4z" fill="#3673b5"/>
  <Line d="M8 -15q4 -11 12 -13" color="#f3b63a" width={3.0}/>
}

view Golem() {
  <path d="M-13 -23h26q5 0 6 7l3 29q0 6 -7 6h-30q-7 0 -7 -6l3 -29q1 -7 6 -7z" fill="#b9784f"/>
  <Line d="M-13 -5h26M-8 10h16M14 -22l-3 6l4 4M-20 6l5 3l-1 6" color="#6e3f26" width={2.2}/>
  <circle cy="-14" r="3.5" fill="#ffd866"/>
  <Eyes color="#ffd866"/>
}

view Goblin() {
  <path d="M-16 -10h32l5 30l-7 -5l-3 6h-22l-3 -6l-7 5z" fill="#2f7a5a"/>
  <Face color="#a9d69a"/>
  <path d="M-21 -8v-4h9l-2 -21h28l-2 21h9v4z" fill="#27856a"/>
  <Line d="M-11 -15h22q8 1 11 13" color="#d6302b" width={3.5}/>
}

view Robot() {
  <Line d="M0 -16v-11M-20 -3v7M20 -3v7" color="#6d7f8f" width={4.0}/>
  <circle cy="-29" r="4" fill="#d6302b"/>
  <rect x="-17" y="-17" width="34" height="34" rx="6" fill="#a9bac6"/>
  <rect x="-12" y="-6" width="24" height="10" rx="5" fill="#2b3a4a"/>
  <Eyes color="#7ff0e0"/>
  <Line d="M-6 9v3M-2 9v3M2 9v3M6 9v3" color="#2b3a4a"/>
}

view Faust() {
  <Face/>
  <path d="M-15 2q6 6 15 2q9 4 15 -2q0 15 -15 23q-15 -8 -15 -23z" fill="#b9b4b8"/>
  <Line d="M-3 9h6"/>
  <path d="M-15 -7q-13 -8 -2 -15q17 -8 35 0q10 8 -3 15z" fill="#6a3f86"/>
  <Line d="M9 -13q5 -13 13 -17" color="#f3b63a" width={3.0}/>
}
