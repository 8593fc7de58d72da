// What the canceller gives out of its state, as reports or for a save.

part of onceperturn

fn Canceller.reports_of(self, band: Band) -> List<Report> {
  require band.harmonics.size == @settings.harmonics.size

  List.filled_by(band.harmonics.size, i => {
    harmonic = band.harmonics[i]
    Report {
      harmonic: @settings.harmonics[i],
      status: status_of(harmonic),
      remaining: harmonic.latest?.measured.wave,
      correction: harmonic.correction,
      response: harmonic.response,
    }
  })
}

fn status_of(harmonic: Harmonic) -> Status {
  match harmonic.stage {
    :before_trial | :in_trial(_) | :after_trial(_) => :learning
    :cancelling => if harmonic.is_limited { :limited } else { :cancelling }
    :frozen => :frozen
    :unresponsive => :unresponsive
  }
}

internal fn Canceller.learned(self) -> Save {
  claim result.bands.size == @bands.size and every band, saved in result.bands {
    identical(saved.speeds, speeds.span_of(@settings.band_edges, band))
      and saved.harmonics.size == @settings.harmonics.size
      and every i, harmonic in saved.harmonics {
        harmonic.order == @settings.harmonics[i]
          and identical(harmonic.memory, @bands[band].harmonics[i].memory())
      }
  }

  Save {
    mark: @index_mark.place(),
    awaits_mark: @index_mark is :awaited(_),
    bands: List.filled_by(@bands.size, band => SavedBand {
      speeds: speeds.span_of(@settings.band_edges, band),
      harmonics: List.filled_by(@settings.harmonics.size, i => SavedHarmonic {
        order: @settings.harmonics[i],
        memory: @bands[band].harmonics[i].memory(),
      }),
    }),
  }
}
