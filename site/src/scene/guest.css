.guest { fill: none; stroke: var(--ink); stroke-width: 2.5; stroke-linejoin: round; stroke-linecap: round }

.flat_cap { --coat: #4f8a6a; --skin: #e8ac84 }
.white_cap { --coat: #5b9bd5; --skin: #a8683f }
.stovepipe { --coat: #55505e; --skin: #d2a488 }
.peaked_cap { --coat: #27477e; --skin: #e9a07c }
.top_hat { --coat: var(--red); --skin: #bf8054 }

.coat { fill: var(--coat) }
.skin { fill: var(--skin) }
.white { fill: #fffaf0 }
.wood { fill: #6d4027 }
.ink { fill: var(--ink) }
.trim { stroke: var(--red); stroke-width: 4; stroke-linecap: butt }
.chair { stroke: #6d4027; stroke-width: 6 }
.trousers { stroke-width: 13 }
.fork { stroke: #e6e9f0 }

.forearm { transform-origin: 2px -104px; transition: rotate 0.3s }
.waving { rotate: 32deg }
