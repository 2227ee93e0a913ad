.coordinates { position: absolute; z-index: 1; display: grid; place-items: center; color: var(--ice); font-size: 0.7rem; line-height: 1.2; pointer-events: none; }
.letters { inset: calc(100% + 7px) 0 auto; grid-template-columns: repeat(7, 1fr); }
.numbers { inset: 0 auto 0 calc(100% + 10px); }
