// The opponent. He has no gift for bluffing, so his face shows how he expects the game to end.
import ../opponents { Opponent }
import ../outlook { Prospect }

table Mood | description: Str | brows: Str                   | mouth: Str {
  stern    | "stern"          | "M33 41l13 2M54 43l13-2"     | "M44 72h12"
  worried  | "worried"        | "M33 43l13-5M54 38l13 5"     | "M44 74q6-6 12 0"
  bored    | "unbothered"     | "M33 43h13M54 39q7-5 13-1"   | "M44 72q7 2 13-2"
  smug     | "delighted"      | "M33 38l13 5M54 42q6-8 13-5" | "M41 70q9 10 18 0"
}

table mood_for(prospect: Prospect) -> Mood {
  :unclear => :stern
  :loss    => :worried
  :shelf   => :bored
  :win(_)  => :smug
}

pub view Adversary(opponent: Opponent, prospect: Prospect, remark: Str) {
  <section class="opponent" aria-label={opponent.full_name()}>
    <Portrait opponent={opponent} prospect={prospect}/>
    <div>
      <h2 class="typed">{opponent.full_name()}</h2>
      <q>{remark}</q>
    </div>
  </section>
}

pub view Portrait(opponent: Opponent, prospect: Prospect) {
  mood = mood_for(prospect)

  <svg
    class="portrait {opponent.name}"
    viewBox="0 0 100 120"
    role="img"
    aria-label={
      if opponent == :friend { "A friendly face" } else { "He looks {mood.description}." }
    }
  >
    match opponent {
      :junior => <Junior mood={mood}/>
      :deputy => <Deputy mood={mood}/>
      :secretary => <Secretary mood={mood}/>
      :friend => <Friend/>
    }
    if mood == :worried {
      <path class="sweat" d="M66 26q-5 8 0 8t0-8z" fill="#8fd0f5"/>
    }
    <ellipse cx="50" cy="60" rx="47" ry="57" fill="none" stroke="#e6c374" stroke-width="4"/>
  </svg>
}

view Bust(backdrop: Literal, coat: Literal) {
  <ellipse cx="50" cy="60" rx="47" ry="57" fill={backdrop}/>
  <path d="M15 98q10-11 24-14h22q14 3 24 14a47 57 0 0 1-70 0z" fill={coat}/>
  <path d="M38 78h24l1 8-13 22-13-22z" fill="#fffaec"/>
}

view Head(skin: Literal) {
  <path d="M29 44c0-36 42-36 42 0 0 18-6 39-21 39S29 62 29 44z" fill={skin}/>
  <circle cx="40" cy="49" r="2" fill="#2b2419"/>
  <circle cx="60" cy="49" r="2" fill="#2b2419"/>
}

view Expression(mood: Mood, hair: Literal) {
  <path d={mood.brows} class="line brows" stroke={hair}/>
  <path d={mood.mouth} class="line" stroke="#83402f"/>
}

view Junior(mood: Mood) {
  <Bust backdrop="#3d6f8f" coat="#8a6a3c"/>
  <path d="M47 86h6l5 20-6 5-5-6z" fill="#c9483c"/>
  <path d="M30 46c-12-6-11 15 1 13zM70 46c12-6 11 15-1 13z" fill="#f0b896"/>
  <Head skin="#f6d3b4"/>
  <path
    d="M28 42q-4-24 16-27l3-8 4 7 7-6v8q18 4 14 26-3-9-8-13-14 7-29 1-5 4-7 12z"
    fill="#c9642a"
  />
  <path
    d="M50 53q-3 8 2 8M36 58h.1M40 60h.1M36 62h.1M64 58h.1M60 60h.1M64 62h.1"
    class="line"
    stroke="#cf8f62"
  />
  <Expression mood={mood} hair="#c9642a"/>
}

view Deputy(mood: Mood) {
  <Bust backdrop="#7a3340" coat="#39465c"/>
  <path d="M47 86h6l2 16-5 6-5-6z" fill="#d29a22"/>
  <Head skin="#c89468"/>
  <path d="M28 48q-4-33 22-33t22 33q-4-16-13-19-6-2-9-8-3 6-9 8-9 3-13 19z" fill="#241c18"/>
  <path d="M50 52q-4 10 2 10" class="line" stroke="#9a6640"/>
  <path
    d="M33 45h14v9H33zM53 45h14v9H53zM47 48h6M49 66l-8 2M51 66l8 2"
    class="line"
    stroke="#241c18"
  />
  <Expression mood={mood} hair="#241c18"/>
}

view Secretary(mood: Mood) {
  <Bust backdrop="#56306a" coat="#201a27"/>
  <path d="M50 91l-9-4v9l18-9v9z" fill="#a65cc0"/>
  <path d="M28 36q-9 8-5 20-2 16 12 21h30q14-5 12-21 4-12-5-20z" fill="#dcd8d2"/>
  <Head skin="#edc6a3"/>
  <path d="M40 28q10-3 20 0M42 33q8-2 16 0M50 48q-6 14 2 13" class="line" stroke="#c4926c"/>
  <circle cx="60" cy="49" r="2.4" fill="#2b2419"/>
  <circle cx="60" cy="49" r="6.5" fill="#ffffff50" stroke="#a87a1c" stroke-width="1.5"/>
  <path d="M66 52q9 22 1 42" fill="none" stroke="#e6c374"/>
  <Expression mood={mood} hair="#77716b"/>
  <path
    d="M50 62q-9-1-17 6 10 3 17-2 7 5 17 2-8-7-17-6z"
    fill="#f6f3ee"
    stroke="#aaa49c"
    stroke-width=".6"
  />
}

// A friend's face never changes, so it gives nothing away.
view Friend() {
  <Bust backdrop="#b98a3a" coat="#1b7552"/>
  <path d="M27 38q-9 26 1 38h44q10-12 1-38z" fill="#4a2e1e"/>
  <Head skin="#e2ae84"/>
  <path d="M34 80q16 8 32 0l2 8q-18 9-36 0zM56 90h9l2 18h-9z" fill="#b8362d"/>
  <path d="M26 36q2-23 24-23t24 23z" fill="#3467b0"/>
  <path d="M25 32h50v7H25z" fill="#1c3c6e"/>
  <path d="M50 53q-3 8 2 8M41 68q9 9 18 0" class="line" stroke="#83402f"/>
}
