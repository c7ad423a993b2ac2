test "each look's picture has that look, and only the others that it should" {
  for look in Look.all {
    wider: List<Look> = match look {
      :pastel => [:tortoiseshell]
      :lion => [:ginger]
      :cloud => [:gray]
      :long_calico => [:calico]
      :himalayan => [:dark_point]
      else => []
    }

    expect Look.all.filter(other => other.matches(look.example())) == wider + [look]
  }
}

expect describe(Look.black.example()) == "plain black"
expect describe(Look.tabby.example()) == "brown tabby"
expect describe(Look.tuxedo.example()) == "plain black with white socks"
expect describe(Look.pastel.example()) == "gray tortoiseshell"
expect describe(Look.long_calico.example()) == "long-haired calico"
expect describe(Coat { ..Look.cream.example(), white: 2 }) == "cream and white"

expect describe(Coat { ..Look.lilac.example(), is_plain: false, is_pointed: true })
  == "lilac tabby point"

expect describe(Coat { sex: :female, base: :tortoiseshell }) == "striped tortoiseshell"
