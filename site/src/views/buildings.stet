// Each ministry's building. They're about 80 units wide, and stand on the line y = 26.
import ../rules/town { Office }

pub view Building(office: Office) {
  <g class="building">
    match office {
      :anchors => <Anchors/>
      :bells => <Bells/>
      :clocks => <Clocks/>
      :delays => <Delays/>
      :etiquette => <Etiquette/>
      :fog => <Fog/>
      :gardens => <Gardens/>
      :hats => <Hats/>
      :ink => <Ink/>
    }
  </g>
}

// The ground floor, which most of them share.
view Facade() {
  <path class="wall" d="M-33 26V2H33V26Z"/>
  <path class="stone" d="M-36 2v-4H36v4Z"/>
  <path class="dark" d="M-5 26V14a5 5 0 0 1 10 0V26Z"/>
  for x in [-27, -17, 11, 21] { <path class="glass" d="M{x} 9h6v10h-6Z"/> }
}

view Anchors() {
  <path class="slate" d="M-34-2-24-14H24L34-2Z"/>
  <circle class="wall" cy="-21" r="18"/>
  <path class="bold" d="M0-28V-9M-6-25H6M-10-17Q-8-9 0-9T10-17M-12-14l2-4 4 2M12-14l-2-4-4 2"/>
  <circle class="bold" cy="-31.5" r="2.8"/>
  <Facade/>
}

view Bells() {
  <path class="tile" d="M-34-2-27-11H27L34-2Z"/>
  <path class="wall" d="M-15-2V-31H15V-2Z"/>
  <path class="tile" d="M-19-31 0-43 19-31Z"/>
  <path class="dark" d="M-11-5V-18a11 11 0 0 1 22 0V-5Z"/>
  <path class="brass" d="M-9-10C-4-14-7-24 0-24S4-14 9-10ZM-2-10a2 2.5 0 0 0 4 0"/>
  <Facade/>
}

view Clocks() {
  <path class="copper" d="M-34-2-30-10H30L34-2Z"/>
  <path class="wall" d="M-15-2V-32H15V-2Z"/>
  <path class="copper" d="M-18-32Q-4-35 0-44 4-35 18-32Z"/>
  <circle class="white" cy="-17" r="11"/>
  <path class="bold" d="M0-24v7l5 3"/>
  <Facade/>
}

view Delays() {
  <path class="stone" d="M-33-2Q-24-9-14-8H18Q20-22 27-22T33-12Q33-5 30-2Z"/>
  <path class="line" d="M25-22 22-32M30-21l4-10"/>
  <circle class="dark" cx="22" cy="-33" r="1.5"/>
  <circle class="dark" cx="34" cy="-32" r="1.5"/>
  <circle class="tile" cx="-4" cy="-21" r="18"/>
  <path class="line" d="M14-21a14 13 0 0 1-28 0 10 10 0 0 1 20 0 6 6 0 0 1-12 0 2.5 2.5 0 0 1 5 0"/>
  <Facade/>
}

view Etiquette() {
  <path class="bold" d="M-17-24C-35-32-35-8-18-9"/>
  <path class="white" d="M18-18Q25-18 26-28H34Q30-25 29-17T16-7Z"/>
  <path class="white" d="M-15-2C-26-12-19-28-10-30H10C19-28 26-12 15-2Z"/>
  <path class="slate" d="M-11-30Q0-41 11-30ZM-20-17Q0-11 20-17V-12Q0-6-20-12Z"/>
  <circle class="brass" cy="-38" r="3"/>
  <Facade/>
}

view Fog() {
  <path class="beam" d="M0-31-40-41V-23ZM0-31 40-41V-23Z"/>
  <path class="white" d="M-12-2-8-26H8L12-2Z"/>
  <path class="tile" d="M-11-9-9.5-18H9.5L11-9ZM-8-35 0-43 8-35Z"/>
  <path class="brass" d="M-6-26v-9H6v9Z"/>
  <Facade/>
  <path class="mist" d="M-39-10h22M-32-17h12M16-13H38M-40 21h16M22 6H40"/>
}

view Gardens() {
  <path class="glass" d="M-29-2a29 31 0 0 1 58 0Z"/>
  <path
    class="leaf"
    d="M0-2C-14-4-20-12-18-18-8-18-2-10 0-2-6-14-4-24 0-28 4-24 6-14 0-2 2-10 8-18 18-18 20-12 14-4 0-2Z"
  />
  <path class="line" d="M-13-2Q-13-28 0-33 13-28 13-2M-25-17H25M0-33v-5"/>
  <circle class="tile" cy="-40" r="2.5"/>
  <Facade/>
  <circle class="leaf" cx="-35" cy="20" r="6"/>
  <circle class="leaf" cx="35" cy="20" r="6"/>
}

view Hats() {
  <Facade/>
  <path class="dark" d="M-17-6-20-39Q0-44 20-39L17-6Z"/>
  <path class="tile" d="M-17-7-18-16H18L17-7Z"/>
  <path class="dark" d="M-37-11Q-28-5 0-7 28-5 37-11 36-1 0-1T-37-11Z"/>
  <path class="white" d="M11-12C9-24 18-34 29-35 28-24 21-15 11-12Z"/>
}

view Ink() {
  <path class="white" d="M0-22C4-36 18-43 34-43 28-32 16-27 4-27Z"/>
  <path class="slate" d="M-23-2V-12Q-22-19-9-20H9Q22-19 23-12V-2Z"/>
  <path class="brass" d="M-10-20v-6H10v6Z"/>
  <path class="white" d="M-11-15H11v9H-11Z"/>
  <path class="line" d="M-6-10.5H6M5-28 24-38"/>
  <Facade/>
}
