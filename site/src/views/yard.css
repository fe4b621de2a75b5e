.yard { border: var(--outline); border-radius: 16px; background: white; box-shadow: var(--drop) }

.scene { position: relative; overflow: hidden; border-bottom: var(--outline); border-radius: 14px 14px 0 0 }
.backdrop { position: absolute; inset: 0 }

.scene :global([role="tablist"]) {
  position: relative;
  display: grid;
  width: auto;
  margin: 0;
  padding: 0;
  grid-template-columns: repeat(5, minmax(0, 1fr));
  gap: 0;
  overflow: visible;
  border: 0;
  background: none;
  box-shadow: none;
}

.scene :global([role="tab"]) { display: block; height: auto; margin: 0; padding: 0; border: 0; background: none; box-shadow: none; outline-offset: -3px }

.kid { position: relative; display: grid; padding-top: 2.6rem; justify-items: center; color: var(--ink) }
.portrait { width: min(6rem, 100%); translate: 0 0.55rem; transition: translate 0.2s, scale 0.2s }
.portrait :global(svg) { display: block; width: 100% }
.kid:hover .portrait { translate: 0 0.25rem }
.kid.chosen .portrait { translate: 0 -0.3rem; scale: 1.14 }

.name-tag { position: relative; width: 100%; padding: 0.15rem 0; border-top: var(--outline); background: #f3ead6; text-align: center }
.name-tag small { color: inherit }
.chosen .name-tag { background: var(--sun) }

.thought {
  position: absolute;
  top: 0.5rem;
  right: 0.2rem;
  width: 3.1rem;
  padding: 0.3rem;
  border: var(--outline);
  border-radius: 50%;
  background: white;
  animation: pop 0.4s;
}

.thought::before { content: ""; position: absolute; bottom: -0.55rem; left: 0; width: 0.6rem; height: 0.6rem; border: inherit; border-radius: 50%; background: inherit }
.thought b { position: absolute; top: -0.2rem; left: -0.45rem; width: 1.1rem; border-radius: 50%; background: var(--ink); color: white; font-size: 0.75rem; line-height: 1.1rem; text-align: center }
.sure { background: #ffd9d2 }
.sure b { background: #c9362b }

.psst { position: absolute; top: 1rem; left: 0.4rem; padding: 0 0.4rem; border: var(--outline); border-radius: 8px 8px 0; background: var(--sun); font-size: 0.8rem; font-weight: 800; rotate: -8deg; animation: pop 0.4s }

.conversation { display: grid; margin: 0; padding: 0.6rem 0.8rem 0; grid-template-columns: minmax(0, 1fr); gap: 0.55rem }
.speech { scroll-margin-top: 11rem }
.speech q { display: block; font-size: 1.15rem; font-weight: 700; line-height: 1.25; animation: speak 0.3s }

@keyframes pop { from { scale: 0 } 70% { scale: 1.2 } }
@keyframes speak { from { opacity: 0; translate: 0 0.3rem } }

@media (max-width: 40rem) {
  .psst { top: auto; bottom: 2.3rem; left: 0.1rem; font-size: 0.7rem }
  .thought { width: 2.5rem; padding: 0.2rem }
  .name-tag small { display: block; line-height: 1.1 }
  .conversation { padding-inline: 0.5rem }
}
