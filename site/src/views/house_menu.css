.house-name { flex: 0 1 auto; min-width: 0; font: 600 1rem var(--font-heading) }
.house-name span { overflow: hidden; text-overflow: ellipsis; white-space: nowrap }
