.album { width: 62rem }
p { margin: 0.2rem 0 0.8rem }
ul { display: grid; grid-template-columns: repeat(auto-fill, minmax(8.4rem, 1fr)); gap: 0.7rem; margin: 0; padding: 0; list-style: none }

li { position: relative; margin: 0; border: 2px dashed var(--edge); border-radius: 6px; line-height: 1.2 }
li button { display: flex; flex-direction: column; align-items: center; justify-content: start; gap: 0; width: 100%; height: 100%; padding: 0.6rem 0.4rem; text-align: center; cursor: pointer }
li :global(.hearts) { position: absolute; top: 0.2rem; left: 0.35rem; font-size: 0.7rem }
li :global(.portrait) { max-width: 7rem; margin: 0 auto 0.3rem }
li:not(.found) :global(.portrait) { filter: brightness(0); opacity: 0.13 }
b { font-size: 0.85rem }
small { display: block; font-size: 0.72rem }

li.found { border: 2px solid white; background: #fdf2d2; box-shadow: 0 1px 5px #3a2b2744; rotate: -1.2deg }
li.found:nth-child(even) { rotate: 1.2deg }
li:hover { border-color: var(--primary) }
