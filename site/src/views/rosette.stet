// A medal on its ribbon. Each has its own outline and its place as a Roman numeral, for those who
// can't tell the colors apart.
import ../rules/medal { Medal }

pub view Rosette(medal: Medal, ...svg) {
  <svg
    class="medal {medal.name}"
    viewBox="0 0 24 28"
    role="img"
    aria-label="{medal.title} medal"
    ...
  >
    <path class="ribbon" d="M4 0h6l2 4 2-4h6l-5 10H9z"/>
    match medal {
      :gold => {
        <path
          class="metal"
          d="M12 6l2.6 3 3.9-.9.3 4 3.7 1.5-2.1 3.4 2.1 3.4-3.7 1.5-.3 4-3.9-.9-2.6 3-2.6-3-3.9.9-.3-4-3.7-1.5L3.6 17l-2.1-3.4 3.7-1.5.3-4 3.9.9z"
        />
        <path class="place" d="M12 13v8M9 13h6M9 21h6"/>
      }
      :silver => {
        <circle class="metal" cx="12" cy="17" r="9.5"/>
        <path class="place" d="M10 13v8m4-8v8M7 13h10M7 21h10"/>
      }
      :bronze => {
        <path class="metal" d="M3 8h18v12l-9 7-9-7z"/>
        <path class="place" d="M8.5 12v7M12 12v7m3.5-7v7M6 12h12M6 19h12"/>
      }
    }
  </svg>
}
