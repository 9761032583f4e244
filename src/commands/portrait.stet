// `portrait` draws a made-up sitter, and saves it with a seal.
part of main

fn draw_portrait(options: Sitting) fails Failure {
  sitter = Portrait(options.size, options.seed)
  replacement = replace_file(options.out.path(), (edit out, hold) => {
    header = seal.header(sitter.frame(), Checksum {})
    checksum = write_picture(edit out, header, sitter, hold).checksum
    out.rewrite(0, seal.header(sitter.frame(), checksum))
    checksum
  })

  match replacement {
    :done(_) => {}
    :failed(failure) => fail failure
    :not_begun => stream(options.out.path(), add => {
      // The seal has to come first, so all the pixels are drawn before any is written.
      picture = drawing.whole(sitter)
      Pgm { header: seal.header(picture.frame, Checksum.of(picture.pixels)), picture }.write(add)
    })
  }
}
