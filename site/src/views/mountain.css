svg {
  display: block;
  width: 100%;
  background: linear-gradient(#0a1220, #1b3350);
}
