// The cloth at the back of each act. It's painted faintly, so that nobody mistakes it for cover.
import ./svg
import ../rules/acts { Act }

pub view Backdrop(act: Act) {
  match act {
    :high_street => <HighStreet/>
    :seaside => <Seaside/>
    :rooftops => <Rooftops/>
  }
}

view Cloth(color: Literal) {
  <rect x="100" y="120" width="1000" height="380" fill={color}/>
}

view HighStreet() {
  <Cloth color="#cbe5e3"/>
  <path d="M 100 330 Q 330 220 560 300 T 1100 270 V 500 H 100 Z" fill="#bbd8c6"/>
  <Terrace wall="#e9d9c0" roof="#cdb4ab" glass="#fbf4e4"/>
  <rect x="100" y="474" width="1000" height="26" fill="#cfc2b2"/>
  <Gulls/>
}

view Seaside() {
  <Cloth color="#fde6c4"/>
  <path
    d="M 640 372 V 345 H 330 m 20 0 {"v 27 m 30 -27 ".repeat(10)}"
    fill="none"
    stroke="#dfbfa8"
    stroke-width="6"
  />
  <path d="M 575 345 v -14 a 28 28 0 0 1 56 0 v 14 Z" fill="#dfbfa8"/>
  <path d="M 100 370 {"q 25 14 50 0 ".repeat(20)} V 500 H 100 Z" fill="#b4dfdc"/>
  <path d="M 100 408 {"q 31.25 18 62.5 0 ".repeat(16)} V 500 H 100 Z" fill="#98d1d4"/>
  <path d="M 100 450 {"q 50 26 100 0 ".repeat(10)} V 500 H 100 Z" fill="#7fc3cc"/>
  <g transform="translate(330 -10)"><Gulls/></g>
}

view Rooftops() {
  <Cloth color="#4d5591"/>
  for i in 0..30 {
    <path
      d={svg.star(4, F64(4 + i % 3 * 2), 1.8)}
      transform="translate({120 + i * 331 % 960} {148 + i * 71 % 170})"
      fill="#d9d8f2"
    />
  }
  <Terrace wall="#6a6ca6" roof="#5b5d9b" glass="#b7a7a6"/>
}

view Terrace(wall: Literal, roof: Literal, glass: Literal) {
  for i in 0..10 {
    height = 115 + i * 37 % 64
    <g transform="translate({100 + i * 100} {500 - height})">
      <path d="M 2 0 h 96 v {height} h -96 Z" fill={wall}/>
      <path d="M 0 0 l 22 -30 h 40 v -16 h 12 v 16 h 4 L 100 0 Z" fill={roof}/>
      <path
        d="M 30 18 v 26 m 40 0 v -26 m 0 44 v 26 m -40 0 v -26"
        stroke={glass}
        stroke-width="18"
      />
    </g>
  }
}

view Gulls() {
  <path
    d="M 470 200 q 12 -12 22 2 q 10 -14 22 -2 m 30 -24 q 9 -9 16 2 q 7 -11 16 -2"
    fill="none"
    stroke="#a3b5b8"
    stroke-width="3"
    stroke-linecap="round"
  />
}
