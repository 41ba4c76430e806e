// The picture for a day's weather.
import icons { Icon }
import ./weather { Weather }

pub view WeatherIcon(today: Weather) {
  match today {
    :sunny => <Icon name={icons.sun}/>
    :cloudy => <Icon name={icons.cloud}/>
    :rainy => <Icon name={icons.cloud_rain}/>
    :windy => <Icon name={icons.wind}/>
  }
}
