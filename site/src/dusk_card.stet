// A card with an evening sky, which tops the first screen.
pub view DuskCard(sunset: Text?, children: view()) {
  <div class="tonight">
    <div class="words">children()</div>
    <svg viewBox="0 0 240 110">
      <circle class="sun" cx="120" cy="110" r="100" opacity=".1"/>
      <circle class="sun" cx="120" cy="110" r="78" opacity=".2"/>
      <circle class="sun" cx="120" cy="110" r="56"/>
      <path d="M218 6a13 13 0 1 0 13 19a12 12 0 0 1-13-19z" fill="#fff3d6"/>
      if sunset is some(shown) {
        <text x="120" y="82" font-size="10">"Sunset"</text>
        <text x="120" y="101" font-size="19" font-weight="600">{shown}</text>
      }
    </svg>
  </div>
}
