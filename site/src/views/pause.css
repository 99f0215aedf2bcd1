h2 { color: var(--pine); font: italic 700 2rem var(--font-heading) }
p { margin: 10px 0 0 }
.keys :global(dl) { margin-top: 14px; columns: 2 150px; column-gap: 28px; font-size: 0.85rem }

@media (hover: none) {
  .keys { display: none }
}
