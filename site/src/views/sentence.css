.sentence {
  padding: 0 0.2em 0.3em;
  font-size: clamp(min(1.7rem, 6.2vw), 2.9vw, 2.7rem);
  font-style: italic;
  line-height: 1.25;
  white-space: nowrap;
  cursor: grab;
  touch-action: none;
  user-select: none;
  -webkit-user-select: none;
}

.sentence.dragging { cursor: grabbing }
.sentence:focus-visible { outline: none }
.sentence:focus-visible .comma::before { outline: 2px solid }

.place { position: relative; display: inline-block; width: 0.45em; margin-left: 0.12em }

/* A proofreader's caret marks each place where the comma may go. */
.place::before {
  content: "^";
  position: absolute;
  inset: auto 0 -1.15em;
  color: #9a8a6a;
  font-size: 0.5em;
  font-style: normal;
}

.place:has(.comma)::before { content: none }

.comma { position: relative; isolation: isolate; color: #a3173f; font-size: 1.5em; line-height: 0 }

.comma::before {
  content: "";
  position: absolute;
  z-index: -1;
  left: -0.19em;
  bottom: -0.08em;
  width: 0.52em;
  height: 0.52em;
  border-radius: 50%;
  background: rgb(255 128 160 / 0.35);
  animation: beckon 2s ease-out 5;
}

@keyframes beckon {
  from { box-shadow: 0 0 0 0 rgb(163 23 63 / 0.5) }
  70%, to { box-shadow: 0 0 0 0.25em transparent }
}

@media (prefers-reduced-motion: reduce) {
  .comma::before { animation: none }
}
