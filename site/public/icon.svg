<svg xmlns="http://www.w3.org/2000/svg" viewBox="0 0 32 32">
  <path d="M2 9c6-5 10-2 14 1S26 16 30 15V8c-6-3-10-1-14 2S6 16 2 15z" fill="#5f8a91"/>
  <path d="M2 10q14 10 28 0v12q-14 10-28 0z" fill="#c2603a"/>
</svg>
