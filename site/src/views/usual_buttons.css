/* One tap spends money, so these are big enough for a thumb. */
.usual { min-height: 2.75rem; padding-inline: 1rem; border-radius: 1.375rem; font-size: 1rem; touch-action: manipulation }
