// Works out each unit from its definition, and proves that the table of units has the same sizes.
// Never copy a number from the table to here, since one slip would then be in both.
part of units

// An exact size, in its dimension's base unit.
spec data Ratio { top: Int, bottom: Int }

spec fn ratio(top: Int, bottom: Int) -> Ratio { Ratio { top, bottom } }
spec fn whole(n: Int) -> Ratio { ratio(n, 1) }
spec fn Ratio.by(self, other: Ratio) -> Ratio { ratio(@top * other.top, @bottom * other.bottom) }
spec fn Ratio.over(self, other: Ratio) -> Ratio { ratio(@top * other.bottom, @bottom * other.top) }
spec fn Ratio.squared(self) -> Ratio { @by(self) }
spec fn Ratio.cubed(self) -> Ratio { @by(@squared()) }

// There's no `else`, so a new unit has to be defined here too.
spec fn definition(unit: Unit) -> (Dimension, Ratio) {
  one = whole(1)
  (deci, kilo) = (ratio(1, 10), whole(10).cubed())
  (centi, milli, hecto) = (deci.squared(), deci.cubed(), whole(10).squared())
  (micro, nano, mega, giga) = (milli.squared(), milli.cubed(), kilo.squared(), kilo.cubed())

  inch = ratio(254, 10).by(milli)
  foot = whole(12).by(inch)
  pound = ratio(45_359_237, 100_000).by(milli)
  gravity = ratio(980_665, 1000).by(centi)
  pound_force = pound.by(gravity)
  minute = whole(60)
  hour = whole(60).by(minute)
  day = whole(24).by(hour)
  turn = whole(360)

  // Volumes are in liters, flows in liters a minute, and capacitances in microfarads.
  liter = deci.cubed()
  farad = one.over(micro)

  match unit {
    :number => (:count, one)
    :percent => (:ratio, centi)
    :tenth => (:ratio, deci)
    :ppm => (:ratio, micro)

    :nanometer => (:length, nano)
    :micrometer => (:length, micro)
    :millimeter => (:length, milli)
    :centimeter => (:length, centi)
    :meter => (:length, one)
    :kilometer => (:length, kilo)
    :inch => (:length, inch)
    :foot => (:length, foot)

    :square_millimeter => (:area, milli.squared())
    :square_centimeter => (:area, centi.squared())
    :square_meter => (:area, one)
    :milliliter => (:volume, centi.cubed().over(liter))
    :liter => (:volume, one)
    :cubic_meter => (:volume, one.over(liter))

    :milligram => (:mass, milli.over(kilo))
    :gram => (:mass, one.over(kilo))
    :kilogram => (:mass, one)
    :tonne => (:mass, kilo)
    :ounce => (:mass, pound.over(whole(16)))
    :pound => (:mass, pound)

    :newton => (:force, one)
    :kilonewton => (:force, kilo)
    :gram_force => (:force, gravity.over(kilo))
    :kilogram_force => (:force, gravity)
    :pound_force => (:force, pound_force)

    :millinewton_meter | :newton_millimeter => (:torque, milli)
    :newton_centimeter => (:torque, centi)
    :newton_meter => (:torque, one)
    :kilonewton_meter => (:torque, kilo)
    :kgf_centimeter => (:torque, gravity.by(centi))
    :kgf_meter => (:torque, gravity)
    :pound_inch => (:torque, pound_force.by(inch))
    :pound_foot => (:torque, pound_force.by(foot))
    :kg_square_meter => (:inertia, one)
    :kg_square_centimeter => (:inertia, centi.squared())

    :pascal => (:pressure, one)
    :hectopascal => (:pressure, hecto)
    :kilopascal => (:pressure, kilo)
    :megapascal => (:pressure, mega)
    :bar => (:pressure, whole(100).by(kilo))
    :kgf_per_square_cm => (:pressure, gravity.over(centi.squared()))
    :psi => (:pressure, pound_force.over(inch.squared()))

    :microsecond => (:time, micro)
    :millisecond => (:time, milli)
    :second => (:time, one)
    :minute => (:time, minute)
    :hour => (:time, hour)
    :day => (:time, day)
    :week => (:time, whole(7).by(day))
    :month => (:calendar_time, one)
    :year => (:calendar_time, whole(12))

    // From water's freezing to its boiling is 100 °C, or 180 °F.
    :celsius | :kelvin => (:temperature, one)
    :fahrenheit => (:temperature, ratio(100, 180))
    :degree => (:angle, one)
    :turn => (:angle, turn)
    :radian => (:radian_angle, one)

    :mm_per_second => (:speed, milli)
    :cm_per_second => (:speed, centi)
    :meter_per_second => (:speed, one)
    :inch_per_second => (:speed, inch)
    :foot_per_second => (:speed, foot)
    :mm_per_minute => (:speed, milli.over(minute))
    :cm_per_minute => (:speed, centi.over(minute))
    :meter_per_minute => (:speed, one.over(minute))
    :km_per_hour => (:speed, kilo.over(hour))
    :mm_per_second2 => (:acceleration, milli)
    :meter_per_second2 => (:acceleration, one)
    :gravity => (:acceleration, gravity)
    :degree_per_second => (:turning_speed, one)
    :rpm => (:turning_speed, turn.over(minute))
    :degree_per_second2 => (:turning_acceleration, one)
    :radian_per_second => (:radian_speed, one)
    :liter_per_minute => (:flow, one)

    :millivolt => (:voltage, milli)
    :volt => (:voltage, one)
    :kilovolt => (:voltage, kilo)
    :microampere => (:current, micro)
    :milliampere => (:current, milli)
    :ampere => (:current, one)
    :kiloampere => (:current, kilo)
    :milliohm => (:resistance, milli)
    :ohm => (:resistance, one)
    :kilohm => (:resistance, kilo)
    :megohm => (:resistance, mega)
    :picofarad => (:capacitance, micro.squared().by(farad))
    :nanofarad => (:capacitance, nano.by(farad))
    :microfarad => (:capacitance, micro.by(farad))
    :milliampere_hour => (:charge, milli)
    :ampere_hour => (:charge, one)
    :milliwatt => (:power, milli)
    :watt => (:power, one)
    :kilowatt => (:power, kilo)
    :volt_ampere => (:apparent_power, one)
    :kilovolt_ampere => (:apparent_power, kilo)
    :joule => (:energy, one)
    :kilojoule => (:energy, kilo)
    :milliwatt_hour => (:energy, milli.by(hour))
    :watt_hour => (:energy, hour)
    :kilowatt_hour => (:energy, kilo.by(hour))

    :hertz => (:frequency, one)
    :kilohertz => (:frequency, kilo)
    :megahertz => (:frequency, mega)
    :gigahertz => (:frequency, giga)
    :decibel => (:sound, one)
    :lux => (:illuminance, one)
    :kilobyte => (:data_size, one)
    :megabyte => (:data_size, mega.over(kilo))
    :gigabyte => (:data_size, giga.over(kilo))
  }
}

pub proof fn each_unit_is_as_defined(unit: Unit) {
  claim unit.dimension == definition(unit).0
  claim definition(unit).1.bottom > 0
  claim unit.times * definition(unit).1.bottom == definition(unit).1.top * unit.per
}

// The base unit of temperature is Celsius, so it's zero where water freezes.
pub proof fn only_temperature_scales_are_shifted(unit: Unit, amount: Fraction) {
  claim (unit.to_base(amount).top() == 0) == match unit {
    :fahrenheit => amount.top() == 32 * amount.bottom()
    :kelvin => 100 * amount.top() == 27_315 * amount.bottom()
    else => amount.top() == 0
  }
}
