// Draws a cat from its coat and the seed of its markings.
import ../genes { Coat }
import ../looks { Shade, orange_shade, shade }
import ./markings { Features, Patches }
import ./shapes { Part }

table fur_color(color: Shade) -> Literal {
  :black     => "#38323a"
  :gray      => "#8590a0"
  :chocolate => "#70432d"
  :lilac     => "#b8a5b0"
  :ginger    => "#e8913a"
  :cream     => "#f3d3a2"
}

// A tabby's fur is paler between its stripes.
table tabby_colors(color: Shade) -> (Literal, Literal) {
  :black     => ("#94795a", "#352b27")
  :gray      => ("#aab2bd", "#667183")
  :chocolate => ("#b07c58", "#68391f")
  :lilac     => ("#d3c5cb", "#a08997")
  :ginger    => ("#ec9a45", "#cf6d22")
  :cream     => ("#f5d9ac", "#e4b677")
}

const head_stripes = """
  M-4 -42 H4 L0 -14 Z M8 -40 L16 -37 L9 -16 Z M-8 -40 L-16 -37 L-9 -16 Z
  M64 -6 V4 L35 4 Z M64 12 L60 22 L33 14 Z M-64 -6 V4 L-35 4 Z M-64 12 L-60 22 L-33 14 Z
  """
const body_stripes = """
  M50 112 V122 Q34 130 17 128 Q34 122 50 112 M-50 112 V122 Q-34 130 -17 128 Q-34 122 -50 112
  M56 130 V140 Q36 145 20 141 Q38 138 56 130 M-56 130 V140 Q-36 145 -20 141 Q-38 138 -56 130
  M64 150 V160 Q46 154 32 158 Q44 148 64 150 M-64 150 V160 Q-46 154 -32 158 Q-44 148 -64 150
  M64 167 V175 Q46 168 33 172 Q44 163 64 167 M-64 167 V175 Q-46 168 -33 172 Q-44 163 -64 167
  M25 152 V158 L6 157 Z M-25 152 V158 L-6 157 Z M24 165 V171 L5 169 Z M-24 165 V171 L-5 169 Z
  """
const tail_stripes = """
  M56 90 H100 V122 L56 102 Z M52 118 L100 130 V138 L52 126 Z M52 141 L100 144 V153 L52 148 Z
  M56 157 L98 168 L94 177 L54 162 Z M52 167 L76 192 L66 196 L48 170 Z
  """

// The picture is only decoration, since the words beside it always describe the coat.
pub view Portrait(coat: Coat, seed: Int, is_kitten: Bool = false) {
  live features = Features(seed)
  live patches = Patches(coat, seed)

  <svg class="portrait" viewBox="-100 0 200 200" aria-hidden="true">
    <ellipse cy="191" rx={if is_kitten { 52 } else { 68 }} ry="6" class="shadow"/>
    <g transform="scale({if @features.faces_left { -1 } else { 1 }} 1)">
      <g transform={if is_kitten { "translate(0 50) scale(0.74)" } else { "scale(1)" }}>
        <Body coat={coat} patches={@patches.body}/>
      </g>
    </g>
    <g transform="translate(0 {if is_kitten { 98 } else { 74 }}) rotate({@features.tilt})">
      <Head coat={coat} features={@features} patches={@patches.head} is_kitten={is_kitten}/>
    </g>
  </svg>
}

// Just the head, about 100 wide, to go inside another drawing.
pub view Face(coat: Coat, seed: Int) {
  live features = Features(seed)
  live patches = Patches(coat, seed, has_body: false)

  <Head coat={coat} features={@features} patches={@patches.head} is_kitten={false}/>
}

view Fur(part: Part, coat: Coat, stripes: Str, patches: Str, children: view()) {
  (ground, stripe) = tabby_colors(shade(coat))
  color = if coat.is_plain { fur_color(shade(coat)) } else { ground }

  <use href="#outline-{part.name}" class="outline"/>
  <g clip-path={part.clip}>
    if coat.base == :tortoiseshell {
      (orange, orange_stripe) = tabby_colors(orange_shade(coat))
      <use href="#outline-{part.name}" class="fur" fill={orange}/>
      <path d={stripes} fill={orange_stripe}/>
      <path d={patches} class="patches" fill={color}/>
      if not coat.is_plain {
        <path d={stripes} class="stripes" fill={stripe} opacity="0.6"/>
      }
    } else {
      <use href="#outline-{part.name}" class="fur" fill={color}/>
      if not coat.is_plain { <path d={stripes} class="stripes" fill={stripe}/> }
    }
    children()
  </g>
}

view Body(coat: Coat, patches: Str) {
  <g class="tail">
    <Fur
      part={if coat.is_long { :long_tail } else { :tail }}
      coat={coat}
      stripes={tail_stripes}
      patches={patches}
    />
  </g>
  <Fur
    part={if coat.is_long { :long_body } else { :body }}
    coat={coat}
    stripes={body_stripes}
    patches={patches}
  >
    if coat.is_pointed {
      <rect x="-70" y="90" width="140" height="102" class="pale" fill="url(#pale-body)"/>
    }
    if coat.white == 1 {
      <path class="white" d="M-21 100 H21 C23 126 10 140 0 150 C-10 140 -23 126 -21 100"/>
      <path class="white" d="M-24 192 V176 Q-12 170 0 177 Q12 170 24 176 V192 Z"/>
    } else if coat.white == 2 {
      <path
        class="white"
        d="M-30 96 H26 C34 122 20 134 29 150 S36 180 64 178 V192 H-64 V172 C-30 178 -36 156 -28 142 S-36 116 -30 96"
      />
    }
    <ellipse cy="108" rx="40" ry="14" class="shadow"/>
    <path
      class="crease"
      d="M0 156 V190 M26 148 Q24 166 23 180 Q28 186 23 191 M-26 148 Q-24 166 -23 180 Q-28 186 -23 191"
    />
    <path
      class="crease"
      d="M9 186 v5 m7 -5 v5 M-9 186 v5 m-7 -5 v5 M34 181 Q42 178 48 180 M-34 181 Q-42 178 -48 180"
    />
    if coat.is_long {
      <path class="crease" d="M-26 124 l7 13 l5 -5 l7 14 l7 -6 l7 6 l7 -14 l5 5 l7 -13"/>
    }
  </Fur>
}

view Head(coat: Coat, features: Features, patches: Str, is_kitten: Bool) {
  <Fur
    part={if coat.is_long { :long_head } else { :head }}
    coat={coat}
    stripes={head_stripes}
    patches={patches}
  >
    if coat.is_pointed {
      <path
        d="M-66 50 V-14 H-45 Q-34 -30 -17 -34 V-44 H17 V-34 Q34 -30 45 -14 H66 V50 Z"
        fill="url(#pale-face)"
      />
    }
    if coat.white == 1 {
      <path class="white" d="M0 8 C10 10 21 19 20 30 L16 46 H-16 L-20 30 C-21 19 -10 10 0 8"/>
    } else if coat.white == 2 {
      <path
        class="white"
        d="M{features.blaze} -28 C8 -4 10 18 48 24 V48 H-48 V24 C-10 18 -8 -4 {features.blaze} -28"
      />
    }
  </Fur>

  is_dark = coat.white == 0 and coat.is_plain and not coat.is_gray

  for side in [1, -1] {
    <g transform="scale({side} 1)" class.dark-face={is_dark}>
      <path class="ear" d="M26 -31 Q32 -43 40 -48 Q43 -36 40 -23 Q34 -29 26 -31"/>
      <path class="mouth" d="M0 19 V22 Q4 29 11 24"/>
      <path class="whiskers" d="M22 19 Q42 13 62 16 M22 23 Q42 22 60 29"/>
    </g>
    <g transform="translate({side * 21} 2) scale({if is_kitten { 1.15 } else { 1.0 }})">
      <g class="eye" style.animation-delay="{features.blink_delay}s">
        <ellipse
          rx="9.5"
          ry="9"
          class="iris"
          fill={if coat.is_pointed { "#7db9ec" } else { features.eye_color }}
        />
        <ellipse rx={if is_kitten { 6.0 } else { 4.4 }} ry="7" fill="#1d1719"/>
        <circle cx="-3" cy="-3.5" r="2.3" fill="white"/>
      </g>
    </g>
  }
  <path class="nose" d="M-4.5 14 H4.5 L0 19 Z"/>
}
