.ending {
  position: absolute;
  top: 50%;
  left: 50%;
  display: grid;
  gap: 0.45rem;
  width: min(24rem, 94%);
  padding: 1.5rem;
  border-radius: 18px;
  background: #fffdfa;
  box-shadow: 0 10px 40px #1b254266;
  color: #1b2542;
  text-align: center;
  translate: -50% -50%;
  animation: appear 0.7s ease-out;
}

@keyframes appear {
  from {
    opacity: 0;
  }
}

.winners {
  display: flex;
  justify-content: center;
}

.winners :global(svg) {
  width: 5.6rem;
  height: 4rem;
}

.ending h2 {
  color: var(--side-deep, inherit);
  font-size: 2.1rem;
}

.ending p {
  margin-bottom: 0.4rem;
}

.again {
  display: flex;
  gap: inherit;
}

.again :global(button) {
  flex: auto;
  padding-inline: 0;
}

/* It's the field that this has to fit, which the panel may leave much smaller than the window. */
@container (max-width: 32rem) {
  .ending {
    gap: 0.3rem;
    padding: 0.6rem;
    font-size: 0.85rem;
  }

  .ending h2 {
    font-size: 1.5rem;
  }

  .ending p {
    margin-bottom: 0;
    line-height: 1.2;
  }

  .winners {
    display: none;
  }
}

/* A touch screen's buttons are taller, and leave little room for the rest. */
@container (max-width: 20rem) {
  .ending {
    gap: 0.2rem;
    padding: 0.4rem;
  }

  .ending p {
    font-size: 0.75rem;
  }
}
