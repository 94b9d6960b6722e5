// A small picture of each kind of part.
import ./rules/parts { Kind }

// It's centered on the origin, and is 28 units high, apart from a fitting's 16.
pub view Glyph(kind: Kind) {
  <g class="glyph {kind.name}">
    match kind {
      :float => {
        <circle r="13.5"/>
        <path class="detail" d="M-13.5 0h27"/>
        <path class="shine" d="M-8.5 -4a9 9 0 0 1 6 -5.5"/>
      }
      :instrument => {
        <path class="frame" d="M0 -14l-10 5v18l10 5l10 -5v-18z"/>
        <rect x="-5" y="-10" width="10" height="20" rx="3"/>
        <path class="detail" d="M-5 -5h10M-5 5h10"/>
      }
      :rope => <path class="cord" d="M0 -13c-12 9 12 17 0 26"/>
      :chain => <path class="links" d="M0 -11v24"/>
      :fitting => <path class="frame" d="M-3 7v-4a5.5 5.5 0 1 1 6 0v4M-6 7h12"/>
      :release => {
        <path class="frame" d="M0 5v3a3 3 0 1 1 -3 3"/>
        <rect x="-6" y="-14" width="12" height="20" rx="3"/>
        <path class="frame" d="M10 -10q3 4 0 8M-10 -10q-3 4 0 8"/>
      }
      :anchor => {
        <path class="frame" d="M0 -14v12"/>
        <path d="M-10 -5h20l4 19h-28z"/>
        <path class="detail" d="M-11 1h22M-13 8h26"/>
      }
    }
  </g>
}

// The glyph on a square of sea, to go beside a part's name.
pub view Badge(kind: Kind) {
  <svg class="kind" viewBox="-19 -19 38 38" role="img" aria-label={kind.label}>
    <Glyph kind={kind}/>
  </svg>
}
