.unread { display: flex; flex-wrap: wrap; align-items: center; gap: .4rem .75rem; margin-bottom: .75rem }
p { margin: 0 }
code { flex: 1 1 8rem; min-width: 0; padding: 0; overflow: hidden; background: none; text-overflow: ellipsis; white-space: nowrap }
