// The opponent. He has no gift for bluffing, so his face shows how he expects the game to end.
import ../petition { Ending }

table Mood | description: Str | brows: Str                   | mouth: Str {
  stern    | "stern"          | "M33 41l13 2M54 43l13-2"     | "M44 72h12"
  worried  | "worried"        | "M33 43l13-5M54 38l13 5"     | "M44 74q6-6 12 0"
  bored    | "unbothered"     | "M33 43h13M54 39q7-5 13-1"   | "M44 72q7 2 13-2"
  smug     | "delighted"      | "M33 38l13 5M54 42q6-8 13-5" | "M41 70q9 10 18 0"
}

fn mood_for(prospect: Ending?) -> Mood {
  match prospect {
    none => :stern
    some(:granted(:ink)) => :worried
    some(:shelved) => :bored
    some(:granted(:keys)) => :smug
  }
}

// `prospect` is none until the first move.
pub view Secretary(prospect: Ending?, remark: Str) {
  <section class="secretary" aria-label="The Secretary">
    <Portrait mood={mood_for(prospect)}/>
    <div>
      <h2 class="typed">"The Secretary"</h2>
      <q>{remark}</q>
    </div>
  </section>
}

view Portrait(mood: Mood) {
  <svg viewBox="0 0 100 120" role="img" aria-label="He looks {mood.description}.">
    <ellipse cx="50" cy="60" rx="47" ry="57" fill="#56306a"/>
    <path d="M15 98q10-11 24-14h22q14 3 24 14a47 57 0 0 1-70 0z" fill="#201a27"/>
    <path d="M38 78h24l1 8-13 22-13-22z" fill="#fffaec"/>
    <path d="M50 91l-9-4v9l18-9v9z" fill="#a65cc0"/>
    <path d="M28 36q-9 8-5 20-2 16 12 21h30q14-5 12-21 4-12-5-20z" fill="#dcd8d2"/>
    <path d="M29 44c0-36 42-36 42 0 0 18-6 39-21 39S29 62 29 44z" fill="#edc6a3"/>
    <path d="M40 28q10-3 20 0M42 33q8-2 16 0M50 48q-6 14 2 13" class="line" stroke="#c4926c"/>
    <circle cx="40" cy="49" r="2" fill="#2b2419"/>
    <circle cx="60" cy="49" r="2.4" fill="#2b2419"/>
    <circle cx="60" cy="49" r="6.5" fill="#ffffff50" stroke="#a87a1c" stroke-width="1.5"/>
    <path d="M66 52q9 22 1 42" fill="none" stroke="#e6c374"/>
    <path d={mood.brows} class="line brows" stroke="#77716b"/>
    <path d={mood.mouth} class="line" stroke="#83402f"/>
    <path
      d="M50 62q-9-1-17 6 10 3 17-2 7 5 17 2-8-7-17-6z"
      fill="#f6f3ee"
      stroke="#aaa49c"
      stroke-width=".6"
    />
    if mood == :worried {
      <path class="sweat" d="M66 26q-5 8 0 8t0-8z" fill="#8fd0f5"/>
    }
    <ellipse cx="50" cy="60" rx="47" ry="57" fill="none" stroke="#e6c374" stroke-width="4"/>
  </svg>
}
