import ../bag { Bag, Token }
import ./tokens { TokenFace, effect_of, title_of }

// A find is listed if it's among those `owned`, even when it has been drawn.
pub view BagList(title: Str, contents: Bag, owned: Bag) {
  <section class="panel bag">
    <header><h2>{title}</h2><p>{contents.total().with_noun("token", "tokens")}</p></header>
    <ul>
      for token in Token.all {
        if token.is_find() and owned.count(token) == 0 { continue }
        count = contents.count(token)
        <li class={token.name} class.gone={count == 0}>
          <TokenFace token={token}/>
          <div>{title_of(token)}<small>{effect_of(token)}</small></div>
          <div class="share">
            <div style.width="{100 * count / max(contents.total(), 1)}%"></div>
          </div>
          <b>"{count}"</b>
        </li>
      }
    </ul>
  </section>
}
