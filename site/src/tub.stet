// A freezer tub. Each dish has its own number and color, which are the same on every screen.

pub view Tub(number: Int) {
  // Steps of the golden angle keep neighbors' colors far apart, however many dishes there are.
  live hue = (number * 137 + 258) % 360

  <svg class="tub" viewBox="0 0 48 42" aria-hidden="true">
    <path
      d="M5 9h38l-3.6 27.6a5 5 0 0 1-5 4.4H13.6a5 5 0 0 1-5-4.4z"
      fill="oklch(0.8 0.11 {@hue})"
    />
    <rect x="1" y="2" width="46" height="8" rx="3" fill="oklch(0.58 0.14 {@hue})"/>
    <rect
      x="12"
      y="17"
      width="24"
      height="16"
      rx="1.5"
      fill="#fffaf0"
      transform="rotate(-3 24 25)"
    />
    <text x="24" y="29.5" text-anchor="middle" font-size="13" font-weight="700" fill="#33291f">
      "{number}"
    </text>
  </svg>
}
