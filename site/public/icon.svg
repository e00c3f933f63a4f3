<svg xmlns="http://www.w3.org/2000/svg" viewBox="0 0 32 32">
  <rect width="32" height="32" rx="7" fill="#0a0f16"/>
  <path d="M2 27 13 5l6 10 3-4 8 16z" fill="#7cc7ff"/>
  <path d="M9 27v-4a3 3 0 0 1 6 0v4zm8 0v-4a3 3 0 0 1 6 0v4z" fill="#0a0f16"/>
</svg>
