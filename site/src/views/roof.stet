// Each ministry has a skyline of its own, in the color of its wax.
import icons { Icon }
import ../ministries { Ministry }
import ./seal { emblem }

table skyline(ministry: Ministry) -> Str {
  :fog   => "M28 30 33 10h3V2h5v8h18V4h5v6h3l5 20z"
  :bells => "M30 30V20l9-4V9L50 0l11 9v7l9 4v10z"
  :keys  => "M30 30V4h6v4h5V4h6v4h6V4h6v4h5V4h6v26z"
  :rain  => "M27 30C27 16 37 7 49 6V1h2v5c12 1 22 10 22 24z"
  :forms => "M14 30 50 3l36 27z"
  :birds => "M31 30V19q-5 0-8-5 20 1 27-13 7 14 27 13-3 5-8 5v11z"
  :ink   => "M27 30v-9h6v-6h6V9h6V3h10v6h6v6h6v6h6v9z"
  :tea   => "M35 30C22 16 44 9 50 0c6 9 28 16 15 30z"
  :haste => "M28 30V12l4-10 4 10v4q14-18 28 0v-4l4-10 4 10v18z"
}

pub view Roof(ministry: Ministry) {
  <svg viewBox="0 0 100 32" aria-hidden="true">
    <path class="slates" d="M1 31 6 24h88l5 7z"/>
    <path class="skyline" d={skyline(ministry)}/>
    <rect class="cornice" y="29.5" width="100" height="2.5" rx=".6"/>
    <circle class="medallion" cx="50" cy="19" r="8.2"/>
    <Icon name={emblem(ministry)} x="44.5" y="13.5" width="11" height="11"/>
  </svg>
}
