/* Its words change as a slider is dragged. If its width did, the row could wrap and move the slider. */
.save-kit { min-width: 12rem }

@container (max-width: 42rem) {
  .tools {
    flex: 1 0 100%;
    flex-wrap: wrap;
    gap: 0.3rem;
  }

  .tools button {
    flex: auto;
    padding-inline: 0.4rem;
    font-size: 0.88rem;
  }

  /* The spinner goes too, since it would widen its button. */
  .tools :global(svg),
  .tools button::before { display: none }
}
