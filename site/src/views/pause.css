h2 { color: var(--pine); font: italic 700 2rem var(--font-heading) }
p { margin: 10px 0 0 }
.keys { margin-top: 14px; columns: 2 190px; column-gap: 28px; font-size: 0.85rem }

@media (hover: none) {
  .keys { display: none }
}
