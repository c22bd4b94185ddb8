import ../bag { Bag, Token }
import ./tokens { TokenFace, title_of }

table effect_of(token: Token) -> Str {
  :sprig   => "1 moss"
  :cushion => "2 moss"
  :tunnel  => "Cancels the next owl"
  :owl     => "The third is a disaster"
}

pub view BagList(title: Str, contents: Bag) {
  <section class="panel bag">
    <header><h2>{title}</h2><p>{contents.total().with_noun("token", "tokens")}</p></header>
    <ul>
      for token in Token.all {
        count = contents.count(token)
        <li class={token.name} class.gone={count == 0}>
          <TokenFace token={token}/>
          <div>{title_of(token)}<small>{effect_of(token)}</small></div>
          <div class="share">
            <div style.width="{100 * count / max(contents.total(), 1)}%"></div>
          </div>
          <b>"{count}"</b>
        </li>
      }
    </ul>
  </section>
}
