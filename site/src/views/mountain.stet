const stars = [
  (48, 22), (130, 48), (205, 14), (318, 26), (410, 10), (610, 16), (742, 20), (820, 44), (955, 58),
  (975, 16),
]

pub view Mountain() {
  <svg viewBox="0 0 1000 110" aria-hidden="true">
    for i, star in stars key i { <circle cx={star.0} cy={star.1} r="1" fill="#8fa9c6"/> }
    <path fill="#e6edf5" d="M897 16a13 13 0 1 0 13 18 11 11 0 0 1-13-18z"/>
    <path
      fill="#141e2b"
      d="M0 110V84l70-24 55 20 95-46 80 40 110-34 180 20 110-32 90 44 70-18 80 30 60-12v38z"
    />
    <path
      fill="#1a2532"
      d="M0 111v-5l110-12 90-22 50 10 90-42 52 20L505 6l70 44 38-12 52 26 55-18 90 40 80 8 110 12v5z"
    />
    <path
      fill="#202e3e"
      d="M505 6l-14 52 16 44-62-30-53-12zM340 40l-8 34-52 26-30-18zM720 46l-6 26-30 18-19-26z"
      opacity="0.35"
    />
    <path fill="#d5e2ef" d="M505 6l48 30-24-4-10 12-14-16-18 14-6-11-34 3z"/>
    <path fill="#a9bdd2" d="M340 40l31 12-19 1-9 8-8-8-27 2zM720 46l29 13-17-1-9 6-7-7-20-3z"/>
  </svg>
}
