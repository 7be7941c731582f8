// The borough's arms: a toll bridge over the tide.
pub view Crest() {
  <svg
    class="crest"
    viewBox="0 0 40 46"
    aria-hidden="true"
    fill="none"
    stroke="currentColor"
    stroke-width="1.5"
    stroke-linejoin="round"
  >
    <path d="M2 2h36v22c0 11-9 17-18 20C11 41 2 35 2 24z"/>
    <path
      d="M8 25V9h3v2h2V9h3v5h8V9h3v2h2V9h3v16h-6a6 6 0 0 0-12 0z"
      fill="currentColor"
      stroke="none"
    />
    <path d="M8 30q3-3 6 0t6 0 6 0 6 0M14 35q3 3 6 0t6 0"/>
  </svg>
}
