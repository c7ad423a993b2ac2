// The outlines and gradients that every portrait shares. A page draws `Shapes` once.

// A head is drawn round its own middle, and a body and a tail from 92 to 191 down. A part that's
// mirrored gives only its right half.
pub table Part | is_mirrored: Bool | outline: Str | clip: Literal {
  head         | true              | short_head   | "url(#inside-head)"
  long_head    | true              | long_head    | "url(#inside-long_head)"
  body         | true              | short_body   | "url(#inside-body)"
  long_body    | true              | long_body    | "url(#inside-long_body)"
  tail         | false             | short_tail   | "url(#inside-tail)"
  long_tail    | false             | long_tail    | "url(#inside-long_tail)"
}

const short_head = """
  M-2 -36 C8 -36 13 -35 18 -33 Q28 -50 40 -56 Q45 -58 46 -52 Q49 -34 44 -16
  C48 -8 50 0 50 8 C50 30 26 41 -2 41 Z
  """
const long_head = """
  M-2 -38 L5 -42 L7 -37 L14 -39 L18 -34 Q28 -50 40 -56 L46 -63 Q50 -36 45 -18 Q51 -11 58 -8
  L52 -4 Q56 4 64 8 L55 12 Q57 19 62 24 L51 25 Q51 32 53 37 L41 35 Q39 41 38 45 L28 40
  Q14 45 -2 44 Z
  """
const short_body = """
  M-2 92 H24 C34 106 35 122 37 134 C52 144 56 168 48 180 C56 182 55 191 46 191 H-2 Z
  """
const long_body = """
  M-2 92 H30 Q38 108 46 116 L40 119 Q43 128 50 134 L45 137 Q54 144 60 154 L55 155 Q59 163 62 171
  L56 170 Q56 177 58 183 L52 182 Q56 191 46 191 H-2 Z
  """
const short_tail = """
  M36 186 C70 192 86 170 80 144 C77 130 78 122 84 114 C90 105 78 97 71 106 C61 118 62 132 65 146
  C68 162 60 173 38 169 Z
  """
const long_tail = """
  M36 187 Q62 194 80 182 L77 179 Q88 174 94 163 L89 162 Q96 152 96 140 L92 141 Q95 130 93 119
  L90 122 Q91 106 84 92 Q72 98 66 110 L64 105 Q57 117 59 131 L55 128 Q55 142 60 152 Q56 166 38 166 Z
  """

pub view Shapes() {
  <svg width="0" height="0" style.position="absolute" aria-hidden="true">
    <defs>
      for part in Part.all {
        <g id="outline-{part.name}"><Outline part={part}/></g>
        <clipPath id="inside-{part.name}"><Outline part={part}/></clipPath>
      }
      // A pointed cat is pale wherever it's warm, which leaves out its face and its paws.
      <radialGradient id="pale-face" gradientUnits="userSpaceOnUse" cx="0" cy="11" r="46">
        <stop offset="0.45" stop-color="#f6ead6" stop-opacity="0.1"/>
        <stop offset="1" stop-color="#f6ead6" stop-opacity="0.92"/>
      </radialGradient>
      <linearGradient id="pale-body" x1="0" y1="0" x2="0" y2="1">
        <stop offset="0.62" stop-color="#f6ead6" stop-opacity="0.92"/>
        <stop offset="0.95" stop-color="#f6ead6" stop-opacity="0.1"/>
      </linearGradient>
    </defs>
  </svg>
}

view Outline(part: Part) {
  <path d={part.outline}/>
  if part.is_mirrored { <path d={part.outline} transform="scale(-1 1)"/> }
}
