// Grandfather, drawn about the middle of the table's far edge. His style sheet poses him.

pub type Pose = waiting | tasting | left | right | shrugging | moved | wistful

pub view Grandfather(pose: Pose) {
  <g class="grandfather {pose.name}">
    <path class="cardigan" d="M-66 0 C-68 -50 -56 -70 -20 -76 H20 C56 -70 68 -50 66 0 Z"/>
    <path class="shirt" d="M-21 -77 L0 -28 L21 -77 Z"/>
    <path class="seam" d="M-23 -75 L0 -26 L23 -75 M0 -26 V0"/>
    <path class="necktie" d="M-4 -64 H4 L3 -58 L6 -43 L0 -30 L-6 -43 L-3 -58 Z"/>
    <circle class="toggle" cx="6" cy="-19" r="2.4"/>
    <Head/>
    <g class="on-left"><Arm/></g>
    <g class="on-right" transform="scale(-1 1)"><Arm/></g>
  </g>
}

view Head() {
  <g class="head">
    for side in [-1, 1] {
      <g transform="scale({side} 1)">
        <path class="hair" d="M27 -142 C46 -144 52 -124 42 -108 L30 -106 Z"/>
        <ellipse class="skin" cx="38" cy="-107" rx="7" ry="10"/>
      </g>
    }
    <path class="skin" d="M-37 -116 C-39 -170 39 -170 37 -116 C37 -52 -37 -52 -37 -116 Z"/>
    <path class="wrinkle" d="M-15 -143 Q0 -148 15 -143 M-11 -137 Q0 -141 11 -137"/>
    for side in [-1, 1] {
      <g transform="scale({side} 1)">
        <circle class="cheek" cx="24" cy="-97" r="7"/>
        <circle class="lens" cx="15" cy="-113" r="11.5"/>
        <path class="brow" d="M8 -129 Q17 -134 27 -127"/>
        <path class="lid" d="M10 -113 Q15 -108 20 -113"/>
        <path class="frame" d="M0 -116 L4 -115 M26 -115 L37 -117"/>
      </g>
    }
    <g class="eyes">
      <circle cx="-15" cy="-113" r="3"/>
      <circle cx="15" cy="-113" r="3"/>
    </g>
    <path class="mouth" d="M-9 -84 Q0 -72 9 -84 Z"/>
    <path
      class="hair moustache"
      d="M0 -97 C-10 -101 -22 -94 -25 -83 C-15 -81 -5 -84 0 -88 C5 -84 15 -81 25 -83 C22 -94 10 -101 0 -97 Z"
    />
    <path class="tear" d="M25 -104 q5 8 0 9 q-5 -1 0 -9 Z"/>
    <ellipse class="nose" cy="-101" rx="7.5" ry="6.5"/>
  </g>
}

// This is the arm on our left. The forearm turns about the elbow.
view Arm() {
  <path class="sleeve" d="M-44 -56 Q-62 -40 -66 -8"/>
  <g transform="translate(-66 -8)">
    <g class="forearm">
      <path class="spoon" d="M54 0 H86 m0 0 a6 3.5 0 1 0 12 0 a6 3.5 0 1 0 -12 0"/>
      <path class="finger" d="M58 4 H80"/>
      <ellipse class="skin hand" cx="54" rx="12" ry="10"/>
      <path class="sleeve" d="M0 0 H32"/>
      <rect class="cuff" x="36" y="-12" width="8" height="24" rx="3"/>
    </g>
  </g>
}
