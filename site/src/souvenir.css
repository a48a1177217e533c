.postcard { display: block; width: 100%; height: auto; border-radius: 6px }

.thumbnail {
  flex: none;
  width: 13.5rem;
  height: auto;
  margin-inline: auto;
  padding: 0;
  rotate: -2deg;
  box-shadow: 0 0.3rem 1rem rgb(0 0 0 / 0.4);
  cursor: zoom-in;
  transition: rotate 0.2s;
}

.thumbnail:hover { rotate: 0deg }

.enlarged { width: min(64rem, 100vw - 1.5rem, (100dvh - 8rem) * 5 / 3); max-width: none; padding: 0.75rem }
footer { display: flex; justify-content: end; gap: 0.5rem; margin-top: 0.75rem }

@media (prefers-reduced-motion: no-preference) {
  .thumbnail { animation: develop 0.7s ease-out }
}

@keyframes develop { from { filter: brightness(4); scale: 0.8 } }
